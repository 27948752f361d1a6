// The log of stakes that were driven into the ground. A stake is named after the point it marks.
import ./books
import ./grid { Position }
import ./offers
import ./sheets { BadEntry, Sheet }

pub type Action = placed(Position) | pulled
pub data Entry { point: Text, action: Action }

pub fn parse(contents: [u8]) -> Sheet<Entry> { sheets.parse(contents, parse_entry) }

fn parse_entry(words: [Str]) -> Entry {
  match words {
    ["placed", point, east, north] => Entry {
      point,
      action: :placed(books.parse_position(east, north)),
    }
    ["pulled", point] => Entry { point, action: :pulled }
    else => fail BadEntry { message: "expected `placed POINT EAST NORTH` or `pulled POINT`" }
  }
}

// Returns the stakes that are in the ground, each with the coordinates that it was last placed
// from.
pub fn standing(log: [Entry]) -> Map<Text, Position> {
  claim every point: Text { result.get(point) == last_placed(log, point) }

  var stakes = Map<Text, Position>()
  for entry in log {
    match entry.action {
      :placed(position) => stakes[entry.point] = position
      :pulled => _ = stakes.swap_remove(entry.point)
    }
  }

  stakes
}

spec fn last_placed(log: [Entry], point: Text) -> Position? {
  last = log.last() else return none
  if last.point != point { return last_placed(log[..log.size - 1], point) }
  if last.action is :placed(position) { position } else { none }
}

// A stake that was in the ground still is, unless it was pulled after all that was known of it.
pub spec fn forgets_none(before: [Entry], after: [Entry]) -> Bool {
  every point: Text {
    last_placed(before, point) is none
      or last_placed(after, point) is not none
      or history(before, point).is_prefix_of(history(after, point))
  }
}

spec fn history(log: [Entry], point: Text) -> [Entry] { log.filter(entry => entry.point == point) }

// Returns a stake that's no longer in the ground, though its earlier entries have changed too. The
// log may have been cut off above the line that placed it again.
pub fn first_forgotten(before: [Entry], after: [Entry]) -> Text? {
  claim (result is none) == forgets_none(before, after)
  claim if before.is_prefix_of(after) { result is none }

  if offers.has_only_grown(before, after) { return none }
  (had, has) = (histories(before), histories(after))
  still_standing = standing(after)
  for point, _ in standing(before) {
    if not still_standing.has(point)
        and not offers.has_only_grown(had.get(point) else [], has.get(point) else []) {
      return point
    }
  }

  none
}

fn histories(log: [Entry]) -> Map<Text, List<Entry>> {
  claim every point: Text { (result.get(point) else []) == history(log, point) }

  var by_point = Map<Text, List<Entry>>()
  for entry in log { by_point.get_or_insert(entry.point, []).push(entry) }

  by_point
}

test "a stake's latest entry counts" {
  log = parse("placed A 1 2\nplaced B 3 4\npulled A\npulled C\nplaced B 0,5 0\n").entries
  expect standing(log) == Map.of_pairs([("B", Position { east: 500_000_000, north: 0 })])
}

test "a bad entry is refused" {
  expect parse(each("placed A 1\n", "placed A 1 x\n", "pulled\n", "A 1 2\n")) fails sheets.BadLine {
    line_number: 1,
    ..,
  }
}

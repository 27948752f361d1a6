// The log of stakes that were driven into the ground. A stake is named after the point it marks.
import ./books
import ./grid { Position }
import ./sheets { BadEntry, Sheet }

pub type Action = placed(Position) | pulled
pub data Entry { point: Text, action: Action }

pub fn parse(contents: [u8]) -> Sheet<Entry> { sheets.parse(contents, parse_entry) }

fn parse_entry(words: [Str]) -> Entry {
  match words {
    ["placed", point, east, north] => Entry {
      point,
      action: :placed(books.parse_position(east, north)),
    }
    ["pulled", point] => Entry { point, action: :pulled }
    else => fail BadEntry { message: "expected `placed POINT EAST NORTH` or `pulled POINT`" }
  }
}

// Returns the stakes that are in the ground, each with the coordinates that it was last placed
// from.
pub fn standing(log: [Entry]) -> Map<Text, Position> {
  claim every point: Text { result.get(point) == last_placed(log, point) }

  var stakes = Map<Text, Position>()
  for entry in log {
    match entry.action {
      :placed(position) => stakes[entry.point] = position
      :pulled => _ = stakes.swap_remove(entry.point)
    }
  }

  stakes
}

spec fn last_placed(log: [Entry], point: Text) -> Position? {
  last = log.last() else return none
  if last.point != point { return last_placed(log[..log.size - 1], point) }
  if last.action is :placed(position) { position } else { none }
}

// A stake that was in the ground still is, unless it was pulled after all that was known of it.
pub spec fn forgets_none(before: [Entry], after: [Entry]) -> Bool {
  every point: Text {
    last_placed(before, point) is none
      or last_placed(after, point) is not none
      or history(before, point).is_prefix_of(history(after, point))
  }
}

spec fn history(log: [Entry], point: Text) -> [Entry] { log.filter(entry => entry.point == point) }

test "a stake's latest entry counts" {
  log = parse("placed A 1 2\nplaced B 3 4\npulled A\npulled C\nplaced B 0,5 0\n").entries
  expect standing(log) == Map.of_pairs([("B", Position { east: 500_000_000, north: 0 })])
}

test "a bad entry is refused" {
  expect parse(each("placed A 1\n", "placed A 1 x\n", "pulled\n", "A 1 2\n")) fails sheets.BadLine {
    line_number: 1,
    ..,
  }
}

// An offer is a file as it now stands on the disk. It only replaces the version that was accepted
// earlier if that would be safe even for a half-synced copy.
import ./survey { Cause }

pub type Arrival =
  | being_written  // A program has it open, so it may be part old and part new.
  | open           // It has no `end` line, so it may have been cut off.
  | closed         // All of it has arrived.
  | gone           // The file isn't there, so it has no entries.

pub data Offer<T> { entries: List<T>, arrival: Arrival }

// Why an offer has to wait.
pub type Objection =
  | being_written
  | gone
  | lacks(point: Text)
  | lacks_check(point: Text)
  | unresolves(point: Text, why: Cause)
  | corrects_and_pulls(stake: Text)
  | waits_for(book: Text)  // It's closed, but would lose a point while that one looks half-synced.
  | waits_for_others       // It would lose a point by itself, and needs books that are held.

pub fn has_only_grown<T: Equal>(accepted: [T], offered: [T]) -> Bool {
  offered.size >= accepted.size and offered[..accepted.size] == accepted
}

// Judges a file by itself, given the point of each entry that it had and of each that it has now.
pub fn objection(arrival: Arrival, only_grew: Bool, had: [Text], has: [Text]) -> Objection? {
  claim if result is none and arrival is not :closed { loses_nothing(had, has) }
  claim if arrival is :closed { result is none }
  claim if arrival is not :closed {
    (result is none) == (loses_nothing(had, has) and (only_grew or arrival is not :being_written))
  }

  if arrival is :closed { return none }
  if arrival is :being_written and not only_grew { return :being_written }
  point = try first_lost(had, has)
  if arrival is :gone { :gone } else { :lacks(point) }
}

// No point has fewer entries than it had.
pub spec fn loses_nothing(had: [Text], has: [Text]) -> Bool {
  every point in had {
    had.count(other => other == point) <= has.count(other => other == point)
  }
}

pub fn first_lost(had: [Text], has: [Text]) -> Text? {
  claim (result is none) == loses_nothing(had, has)

  (before, after) = (tally(had), tally(has))
  for point in had {
    if (after.get(point) else 0) < before[point] { return point }
  }

  none
}

fn tally(points: [Text]) -> Map<Text, Int> {
  claim every point: Text {
    (result.get(point) else 0) == points.count(other => other == point)
  }

  var counts = Map<Text, Int>()
  for point in points { counts.increment(point) }

  counts
}

test "only a closed file may have fewer entries for a point" {
  expect objection(:open, false, ["A", "B", "A"], ["B", "A", "A"]) is none
  expect objection(:open, false, ["A", "B", "A"], ["A", "B", "C"]) == :lacks("A")
  expect objection(:gone, false, ["A"], []) == :gone
  expect objection(:closed, false, ["A"], []) is none
}

test "a file that's being written may only grow" {
  expect has_only_grown([1, 2], [1, 2, 3]) and not has_only_grown([1, 2], [1, 3, 2])
  expect objection(:being_written, true, ["A"], ["A", "B"]) is none
  expect objection(:being_written, false, ["A"], ["A", "B"]) == :being_written
}

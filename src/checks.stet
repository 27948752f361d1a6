// Compares where each check shot lands with the point that it was taken to.
import ./books { Entry, Shot }
import ./grid { Position }
import ./site { Shelf }
import ./survey { Cause, Survey }
import ./visits { Offset, Tolerance }

// The offset is the misclosure: where the check lands, seen from its point.
pub type Verdict = passed(Offset) | failed(Offset) | unresolved(Cause)

pub data Check { book: Text, point: Text, shot: Shot, verdict: Verdict }

pub fn Check.passes(self) -> Bool { @verdict is :passed(_) }

// Returns every check in use, by its book's name and then its line.
pub fn judge_all(shelf: Shelf, current: Survey, limit: Tolerance) -> List<Check> {
  shelf.keys().sorted().flat_map(book => judge_book(book, shelf[book], current, limit))
}

fn judge_book(book: Text, entries: [Entry], current: Survey, limit: Tolerance) -> List<Check> {
  var judged = List<Check>()
  for entry in entries {
    :check(shot) = entry.source else continue
    verdict = judge(entry.point, shot, current, limit)
    judged.push(Check { book, point: entry.point, shot, verdict })
  }

  judged
}

fn judge(point: Text, shot: Shot, current: Survey, limit: Tolerance) -> Verdict {
  target = current.position(point) else return :unresolved(current.cause(point))
  station = current.position(shot.station) else return :unresolved(current.cause(shot.station))
  var backsight: Position? = none
  if shot.backsight is some(name) {
    backsight = current.position(name) else return :unresolved(current.cause(name))
  }

  landing = grid.shoot(station, backsight, shot.angle, shot.distance) catch e {
    return :unresolved(Cause { point, fault: :misfire(e) })
  }

  misclosure = Offset.between(target.rounded(), landing.rounded())
  if misclosure.is_beyond(limit) { :failed(misclosure) } else { :passed(misclosure) }
}

// Compares where each check shot lands with the point that it was taken to.
import ./books { Entry, Shelf, Shot }
import ./grid { Position }
import ./survey { Cause, Survey }
import ./visits { Offset, Tolerance }

// The offset is the misclosure: where the check lands, seen from its point.
pub type Verdict = passed(Offset) | failed(Offset) | unresolved(Cause)

pub data Check { book: Text, point: Text, shot: Shot, verdict: Verdict }

pub fn Check.passes(self) -> Bool { @verdict is :passed(_) }

// Returns every check in use, by its book's name and then its line.
pub fn judge_all(shelf: Shelf, current: Survey, limit: Tolerance) -> List<Check> {
  claim every book, entries in shelf {
    every entry in entries {
      entry.is_reading() or any check in result { check.book == book and is_from(check, entry) }
    }
  }

  claim every check in result {
    is_true_verdict(check.verdict, check.point, check.shot, current, limit)
      and shelf.get(check.book) is some(entries)
      and any entry in entries { is_from(check, entry) }
  }

  shelf.keys().sorted().flat_map(book => judge_book(book, shelf[book], current, limit))
}

spec fn is_from(check: Check, entry: Entry) -> Bool {
  entry.point == check.point and entry.source is :check(shot) and shot == check.shot
}

spec fn is_true_verdict(
  verdict: Verdict,
  point: Text,
  shot: Shot,
  current: Survey,
  limit: Int,
) -> Bool {
  target = current.position(point) else return verdict is :unresolved(_)
  station = current.position(shot.station) else return verdict is :unresolved(_)
  backsight = if shot.backsight is some(name) { current.position(name) } else { none }
  if shot.backsight is not none and backsight is none { return verdict is :unresolved(_) }
  match verdict {
    :unresolved(_) => grid.shoot(station, backsight, shot.angle, shot.distance) fails
    :passed(miss) | :failed(miss) => grid.shoot(
      station, backsight, shot.angle, shot.distance,
    ) returns landing
      and miss.east == landing.rounded().east - target.rounded().east
      and miss.north == landing.rounded().north - target.rounded().north
      and (verdict is :passed(_))
        == (miss.east * miss.east + miss.north * miss.north <= limit * limit)
  }
}

fn judge_book(book: Text, entries: [Entry], current: Survey, limit: Tolerance) -> List<Check> {
  claim every entry in entries {
    entry.is_reading() or any check in result { is_from(check, entry) }
  }

  claim every check in result {
    check.book == book
      and is_true_verdict(check.verdict, check.point, check.shot, current, limit)
      and any entry in entries { is_from(check, entry) }
  }

  var judged = List<Check>()
  for entry in entries {
    :check(shot) = entry.source else continue
    verdict = judge(entry.point, shot, current, limit)
    judged.push(Check { book, point: entry.point, shot, verdict })
  }

  judged
}

fn judge(point: Text, shot: Shot, current: Survey, limit: Tolerance) -> Verdict {
  claim is_true_verdict(result, point, shot, current, limit)

  target = current.position(point) else return :unresolved(current.cause(point))
  station = current.position(shot.station) else return :unresolved(current.cause(shot.station))
  var backsight: Position? = none
  if shot.backsight is some(name) {
    backsight = current.position(name) else return :unresolved(current.cause(name))
  }

  landing = grid.shoot(station, backsight, shot.angle, shot.distance) catch e {
    return :unresolved(Cause { point, fault: :misfire(e) })
  }

  misclosure = Offset.between(target.rounded(), landing.rounded())
  if misclosure.is_beyond(limit) { :failed(misclosure) } else { :passed(misclosure) }
}

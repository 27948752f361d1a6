// Decides which stakes need a return visit.
import ./grid { Position, Rounded, square }
import ./survey { Survey }

// A stake that's off by no more than this many millimeters isn't listed, and such a check passes.
pub type Tolerance = Size

type Difference = Int where -200_000_000_000 <= it <= 200_000_000_000

// How far a stake or a check lies east and north of its point, in whole millimeters.
pub data Offset { east: Difference, north: Difference }

pub type Finding = off(offset: Offset, target: Rounded) | unresolved
pub data Visit { point: Text, finding: Finding }

// `stakes` has the coordinates that each stake was placed from. The visits are in no set order.
pub fn find(stakes: Map<Text, Position>, current: Survey, tolerance: Tolerance) -> List<Visit> {
  claim every point, placed in stakes {
    if not is_right(placed, current.position(point), tolerance) {
      any visit in result { visit.point == point }
    }
  }

  claim every visit in result {
    stakes.get(visit.point) is some(placed)
      and not is_right(placed, current.position(visit.point), tolerance)
      and is_true_finding(visit.finding, placed, current.position(visit.point))
  }

  // No stake is counted twice.
  claim result.all_distinct(visit => visit.point)

  var visits = List<Visit>()
  for point, placed in stakes {
    if inspect(placed, current.position(point), tolerance) is some(finding) {
      visits.push(Visit { point, finding })
    }
  }

  visits
}

spec fn is_right(placed: Position, now: Position?, tolerance: Int) -> Bool {
  position = now else return false
  east = placed.rounded().east - position.rounded().east
  north = placed.rounded().north - position.rounded().north
  east * east + north * north <= tolerance * tolerance
}

// Moving the stake back by its offset puts it on its point.
spec fn is_true_finding(finding: Finding, placed: Position, now: Position?) -> Bool {
  match finding {
    :unresolved => now is none
    :off(offset, target) => now is some(position)
      and target == position.rounded()
      and placed.rounded().east - offset.east == target.east
      and placed.rounded().north - offset.north == target.north
  }
}

fn inspect(placed: Position, now: Position?, tolerance: Tolerance) -> Finding? {
  // Rounding never hides a real error: with no tolerance, a stake that's a millimeter off is
  // listed.
  claim if tolerance == 0 and result is none {
    now is some(position)
      and (placed.east - position.east).abs() < 1_000_000
      and (placed.north - position.north).abs() < 1_000_000
  }

  (stake, target) = (placed.rounded(), (now else return :unresolved).rounded())
  offset = Offset.between(target, stake)
  if offset.is_beyond(tolerance) { :off(offset, target) } else { none }
}

pub fn Offset.between(from: Rounded, to: Rounded) -> Offset {
  Offset { east: to.east - from.east, north: to.north - from.north }
}

pub fn Offset.is_beyond(self, tolerance: Tolerance) -> Bool {
  @squared_length() > square(tolerance)
}

pub fn Offset.squared_length(self) -> i128 { square(@east) + square(@north) }

// The length, to the nearest millimeter.
pub fn Offset.length(self) -> Int {
  F64(@east).hypot(F64(@north)).round().to_int() else panic("an offset is finite")
}

// Returns the nearest of the eight compass points.
pub fn Offset.compass_point(self) -> Text {
  // An axis is named if the offset is within 67.5° of it, and tan 67.5° is 1 + √2.
  sum_squared = square(@east.abs() + @north.abs())
  north_or_south = if sum_squared <= 2 * square(@east) {
    ""
  } else if @north > 0 {
    "N"
  } else {
    "S"
  }

  east_or_west = if sum_squared <= 2 * square(@north) { "" } else if @east > 0 { "E" } else { "W" }
  north_or_south + east_or_west
}

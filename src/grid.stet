// Lengths, angles and positions on the site's flat grid.
//
// Positions are carried along a chain in nanometers, and only rounded to millimeters to be compared
// or shown, so that the rounding doesn't build up from one station to the next.
import math { tau }

const nanometers_per_millimeter = 1_000_000

// This is 100,000 km, which is beyond any grid on Earth.
const max_nanometers = 100_000_000_000_000_000

pub type Nanometers = Int where -max_nanometers <= it <= max_nanometers
pub type Distance = Int where 0 <= it <= max_nanometers
pub type Millimeters = Int where -100_000_000_000 <= it <= 100_000_000_000

// An angle is counted clockwise, in a unit that divides a millionth of a gon, a millionth of a
// degree and a hundredth of a second. So equal angles are equal however they were written.
const full_turn = 32_400_000_000
pub type Angle = Int where 0 <= it <= full_turn

pub data Position { east: Nanometers, north: Nanometers }

// A position in whole millimeters.
pub data Rounded { east: Millimeters, north: Millimeters }

// Rounds to the nearest millimeter. A half goes up, on either side of the origin.
fn to_millimeters(length: Nanometers) -> Millimeters {
  (length + nanometers_per_millimeter / 2).floor_div(nanometers_per_millimeter)
}

pub fn Position.rounded(self) -> Rounded {
  claim -500_000 <= @east - result.east * 1_000_000 < 500_000
  claim -500_000 <= @north - result.north * 1_000_000 < 500_000

  Rounded { east: to_millimeters(@east), north: to_millimeters(@north) }
}

pub fn meters_text(length: Millimeters) -> Text { Thousandths.units(length).text() }

// Why a shot gives no position.
pub type Misfire = no_direction | off_grid

// Returns the position at `distance` from the station, `angle` clockwise from the backsight, or
// from grid north if there's none.
pub fn shoot(
  station: Position,
  backsight: Position?,
  angle: Angle,
  distance: Distance,
) -> Position {
  // A backsight is refused only if it's less than a millimeter from the station.
  claim (fails Misfire.no_direction)
    == (backsight is some(target) and squared_gap(station, target) < 1_000_000 * 1_000_000)

  (zero_east, zero_north) = if backsight is some(target) {
    direction(station, target) else fail Misfire.no_direction
  } else {
    (0.0, 1.0)
  }

  radians = F64(angle) / F64(full_turn) * tau
  (sin, cos) = (radians.sin(), radians.cos())
  east = advance(station.east, F64(distance) * (zero_east * cos + zero_north * sin))
    else fail Misfire.off_grid
  north = advance(station.north, F64(distance) * (zero_north * cos - zero_east * sin))
    else fail Misfire.off_grid
  Position { east, north }
}

spec fn squared_gap(a: Position, b: Position) -> Int {
  (a.east - b.east) * (a.east - b.east) + (a.north - b.north) * (a.north - b.north)
}

// Returns a unit vector, or none if the two are too close together to give a direction.
fn direction(from: Position, to: Position) -> (F64, F64)? {
  (east, north) = (to.east - from.east, to.north - from.north)
  if square(east) + square(north) < square(nanometers_per_millimeter) { return none }
  length = F64(east).hypot(F64(north))
  (F64(east) / length, F64(north) / length)
}

pub fn square(n: Int) -> i128 { i128(n) * i128(n) }

fn advance(start: Nanometers, step: F64) -> Nanometers? {
  Nanometers.of(start + (try step.round().to_int(-2 * max_nanometers, 2 * max_nanometers)))
}

type Hundredths = Decimal(2)
type Thousandths = Decimal(3)
type Millionths = Decimal(6)
type Billionths = Decimal(9)

// A number as it was written, in whole units of the last decimal place that's kept.
data Units { floor: Int, nearest: Int, ceiling: Int }

// A number that's out of range stays so, even if it would round to the limit.
fn Units.nearest_within(self, low: Int, high: Int) -> Int? {
  if low <= @floor and @ceiling <= high { @nearest } else { none }
}

// Accepts a decimal point, or a decimal comma as is usual in Chile, but no exponent. Decimals
// beyond D's are rounded, with a half going away from zero.
fn parse_decimal<D: Decimal>(text: Str) -> Units? {
  if not text.bytes.all(byte => byte.is_digit() or byte is '.' | ',' | '-') { return none }
  number = text.replace(",", ".")
  kept = number.first_bytes(number.find_or_end('.') + 1 + D.places)
  extra = number.bytes[kept.size..]
  if not extra.all(byte => byte.is_digit()) { return none }

  inner = (try D.read(kept)).units
  step = if extra.all(digit => digit == '0') { 0 } else if number.starts_with("-") { -1 } else { 1 }
  outer = try inner.checked_add(step)
  nearest = if extra is ['5'..='9', ..] { outer } else { inner }
  Units { floor: min(inner, outer), nearest, ceiling: max(inner, outer) }
}

pub fn parse_coordinate(meters: Str) -> Nanometers? {
  nanometers = try parse_decimal<Billionths>(meters)
  Nanometers.of(try nanometers.nearest_within(-max_nanometers, max_nanometers))
}

pub fn parse_distance(meters: Str) -> Distance? {
  nanometers = try parse_decimal<Billionths>(meters)
  Distance.of(try nanometers.nearest_within(0, max_nanometers))
}

// Reads gons as 50.25g, degrees as 45.225d, or degrees, minutes and seconds as 45-13-30. A bare
// number is refused, since taking gons for degrees would put every point in the wrong place.
pub fn parse_angle(text: Str) -> Angle? {
  if text.strip_suffix("g") is some(gons) { return parse_part_of_turn(gons, 400) }
  if text.strip_suffix("d") is some(degrees) { return parse_part_of_turn(degrees, 360) }
  parse_degrees_minutes_seconds(text)
}

fn parse_part_of_turn(text: Str, units_per_turn: Int) -> Angle? {
  per_turn = units_per_turn * 1_000_000
  millionths = try (try parse_decimal<Millionths>(text)).nearest_within(0, per_turn)
  Angle.of(millionths * (full_turn / per_turn))
}

fn parse_degrees_minutes_seconds(text: Str) -> Angle? {
  [degrees_text, minutes_text, seconds_text] = text.split('-').list() else return none
  degrees = try degrees_text.parse_digits(10)
  minutes = try minutes_text.parse_digits(10)
  seconds = try parse_decimal<Hundredths>(seconds_text)
  if degrees > 360 or minutes >= 60 or seconds.floor >= 6000 { return none }

  // These are in hundredths of a second. Seconds that round to 60 carry into the minutes.
  (per_turn, start) = (360 * 360_000, (Int(degrees) * 60 + Int(minutes)) * 6000)
  Angle.of((start + (try seconds.nearest_within(0, per_turn - start))) * (full_turn / per_turn))
}

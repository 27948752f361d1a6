import random

const meter = 1_000_000_000
const station = Position { east: 345_000 * meter, north: 6_300_000 * meter }

fn angle(text: Str) -> Angle { parse_angle(text) else panic("not an angle") }

// Returns how far east and north of the station a shot of 10 m lands, in millimeters.
fn offset(backsight: Position?, turned: Str) -> (Int, Int) {
  (target, start) =
    (shoot(station, backsight, angle(turned), 10 * meter).rounded(), station.rounded())
  (target.east - start.east, target.north - start.north)
}

test "an azimuth runs clockwise from north" {
  expect offset(none, "0g") == (0, 10_000) and offset(none, "400g") == (0, 10_000)
  expect offset(none, "100g") == (10_000, 0)
  expect offset(none, "180d") == (0, -10_000)
  expect offset(none, "270-00-00") == (-10_000, 0)
  expect offset(none, "30d") == (5000, 8660)
}

test "an angle runs clockwise from the backsight" {
  backsight = Position { east: station.east + 3 * meter, north: station.north + 4 * meter }
  expect offset(backsight, "0g") == (6000, 8000)
  expect offset(backsight, "100g") == (8000, -6000)
  expect offset(backsight, "300g") == (-8000, 6000)
}

// Returns how far east and north of the station a shot lands, in nanometers. The backsight is given
// in millimeters from the station.
fn exact_offset(backsight: (Int, Int)?, turned: Str, meters: Str) -> (Int, Int) {
  sighted = backsight.map(((east, north)) => Position {
    east: station.east + east * 1_000_000,
    north: station.north + north * 1_000_000,
  })

  target = shoot(station, sighted, angle(turned), parse_distance(meters) else panic("not a length"))
  (target.east - station.east, target.north - station.north)
}

// These were worked out by Taylor series in 60 digits, so they don't rest on anyone's sine.
test exact_offset {
  none, "37.123456g", "1234.568"                 => (679_805_755_174, 1_030_544_653_015)
  (81_204, 133_977), "123.456789d", "87.654"     => (37_491_418_822, -79_231_415_680)
  (412_500, -90_031), "201-17-43.21", "2500.001" => (-2_082_123_735_884, 1_383_750_609_203)
  (-7_008, -950_440), "399.999999g", "9999.999"  => (-73_732_101_705, -9_999_727_175_137)
  (-2, 1), "283.0007g", "15.5"                   => (-3_028_060_533, -15_201_343_671)
}

// Each power of ten is as likely as the next, from a nanometer to 100,000 km.
fn draw_length(edit rng: random.Rng) -> Distance { rng.between(0, 10.pow(rng.between(0, 17))) }

fn draw_near(edit rng: random.Rng, start: Nanometers) -> Nanometers {
  loop {
    step = if rng.chance(0.5) { draw_length(edit rng) } else { -draw_length(edit rng) }
    if Nanometers.of(start + step) is some(coordinate) { return coordinate }
  }
}

// Returns an angle as it would be written in a book, and in degrees.
fn draw_angle(edit rng: random.Rng) -> (Text, F64) {
  (millionths, hundredths) = (rng.below(1_000_000), rng.below(6000))
  (gons, degrees, minutes) = (rng.below(400), rng.below(360), rng.below(60))
  match rng.below(3) {
    0 => ("{gons}.{millionths.zero_pad(6)}g", (F64(gons) + F64(millionths) / 1e6) * 0.9)
    1 => ("{degrees}.{millionths.zero_pad(6)}d", F64(degrees) + F64(millionths) / 1e6)
    else => (
      "{degrees}-{minutes}-{hundredths / 100}.{(hundredths % 100).zero_pad(2)}",
      F64(degrees) + F64(minutes) / 60.0 + F64(hundredths) / 360_000.0,
    )
  }
}

// The code turns a unit vector. A surveyor adds the angle to the backsight's azimuth.
test "a drawn shot lands where the azimuth formula says, or misfires for a reason" (seed: u64) {
  var rng = random.new(seed)
  for _ in 0..200 {
    from = Position {
      east: draw_near(edit rng, station.east),
      north: draw_near(edit rng, station.north),
    }

    (turned, degrees) = draw_angle(edit rng)
    distance = draw_length(edit rng)
    var backsight: Position? = none, azimuth = degrees
    if rng.chance(0.8) {
      target = Position {
        east: draw_near(edit rng, from.east),
        north: draw_near(edit rng, from.north),
      }

      (back_east, back_north) = (F64(target.east - from.east), F64(target.north - from.north))
      if back_east.hypot(back_north) < 1e6 {
        expect shoot(from, target, angle(turned), distance) fails :no_direction
        continue
      }

      (backsight, azimuth) = (target, degrees + back_east.atan2(back_north).to_degrees())
    }

    east = F64(distance) * azimuth.to_radians().sin()
    north = F64(distance) * azimuth.to_radians().cos()
    if (F64(from.east) + east).abs() > 1e17 or (F64(from.north) + north).abs() > 1e17 {
      expect shoot(from, backsight, angle(turned), distance) fails :off_grid
      continue
    }

    // This allows for rounding to the nanometer, and for the floats' own rounding.
    allowed = 0.5 + F64(distance) * 1e-14
    found = shoot(from, backsight, angle(turned), distance)
    expect (F64(found.east - from.east) - east).abs() <= allowed
    expect (F64(found.north - from.north) - north).abs() <= allowed
  }
}

test "a shot may land on the very edge of the grid" {
  (turned, east, north) = each(("0g", 0, 1), ("100g", 1, 0), ("200g", 0, -1), ("300g", -1, 0))
  edge = Position { east: east * max_nanometers, north: north * max_nanometers }
  from = Position { east: edge.east - east * meter, north: edge.north - north * meter }
  expect shoot(from, none, angle(turned), meter) == edge
  expect shoot(from, none, angle(turned), meter + 1) fails :off_grid
}

test "a shot needs a direction, and has to stay on the grid" {
  too_close = Position { ..station, east: station.east + 999_999 }
  expect shoot(station, too_close, 0, meter) fails :no_direction
  expect shoot(station, none, 0, max_nanometers) fails :off_grid
}

test "no shot panics" (from: Position, backsight: Position?, turned: Angle, distance: Distance) {
  _ = shoot(from, backsight, turned, distance) catch _ { from }
}

test "half a millimeter rounds up" {
  expect to_millimeters(499_999) == 0 and to_millimeters(500_000) == 1
  expect to_millimeters(-500_000) == 0 and to_millimeters(-500_001) == -1
  expect meters_text(-5) == "-0.005" and meters_text(6_300_000_120) == "6300000.120"
}

test "lengths take a decimal point or a decimal comma" {
  expect parse_coordinate("6300000.123") == 6_300_000_123_000_000
  expect parse_coordinate("-12,5") == -12_500_000_000
  expect parse_coordinate(each("", "-", "6.300.000", "1.234,5", "1e3", "12m", "100000001")) is none
  expect parse_distance("-1") is none
}

test "an angle has to have its unit" {
  expect angle("50.25g") == angle("45,225d") and angle("45.225d") == angle("45-13-30")
  expect angle("0-00-00.36") == angle("0.0001d")
  expect parse_angle(
    each("90", "g", "-1g", "400.0001g", "361d", "360-00-01", "1-60-00", "1-00-60", "1-2", "1-2--3")
  ) is none
}

type Digit = Int where 0 <= it <= 9
type Digits = List<Digit> where it.size <= 15

data Written { text: Text, nearest_units: Int, is_whole: Bool }

// Writes a number, and rounds it by exact arithmetic. A run of zeros or nines before the digits
// puts it just beside a whole number, which is where the limits are.
fn written(whole: Int, digits: Digits, units_per_whole: Int) -> Written {
  decimals = List.filled(each(0, 9), each(0, 9)) + digits.map(digit => Int(digit))
  var fraction: i128 = 0, scale: i128 = 1
  for digit in decimals { (fraction, scale) = (fraction * 10 + digit, scale * 10) }

  Written {
    text: "{whole}{each(".", ",")}{decimals.map(digit => "{digit}").join("")}",
    nearest_units: whole * units_per_whole
      + Int((2 * fraction * units_per_whole + scale) / (2 * scale)),
    is_whole: fraction == 0,
  }
}

test "a length that's in range is read to the nearest nanometer" (digits: Digits) {
  meters = each(0, 99_999_999, 100_000_000)
  Written { text, nearest_units, is_whole } = written(meters, digits, meter)
  is_in_range = meters < 100_000_000 or is_whole
  expect parse_distance(text) == if is_in_range { nearest_units } else { none }
  expect parse_coordinate(text) == if is_in_range { nearest_units } else { none }
  expect parse_coordinate("-{text}") == if is_in_range { -nearest_units } else { none }
  expect parse_distance("-{text}") == if meters == 0 and is_whole { 0 } else { none }
}

test "gons and degrees that are in range are read to the nearest millionth" (digits: Digits) {
  (unit, turn) = each(("g", 400), ("d", 360))
  whole = each(0, turn - 1, turn)
  Written { text, nearest_units, is_whole } = written(whole, digits, 1_000_000)
  expected = nearest_units * (full_turn / turn / 1_000_000)
  expect parse_angle("{text}{unit}") == if whole < turn or is_whole { expected } else { none }
  expect parse_angle("-{text}{unit}") == if whole == 0 and is_whole { 0 } else { none }
}

test "seconds that are in range are read to the nearest hundredth" (digits: Digits) {
  (degrees, minutes) = each((45, 13), (359, 59), (360, 0))
  seconds = each(0, 59, 60)
  Written { text, nearest_units, is_whole } = written(seconds, digits, 100)
  is_in_range = if degrees == 360 { seconds == 0 and is_whole } else { seconds < 60 }
  expected = ((degrees * 60 + minutes) * 6000 + nearest_units) * 250
  expect parse_angle("{degrees}-{minutes}-{text}") == if is_in_range { expected } else { none }
}

test "a long number may have any length, but has to be well formed to its end" {
  expect parse_coordinate("0.{"9".repeat(5000)}") == meter
  expect parse_coordinate("-.0000000005") == -1 and parse_coordinate("1.") == meter
  expect angle("45-13-59.999") == angle("45-14-00")
  expect parse_coordinate("1.000000000001{each(".", ",5", "-", "e3", "m", "ñ")}") is none
  expect parse_coordinate(each("9223372036.8547758079", "-9223372036.8547758089")) is none
}

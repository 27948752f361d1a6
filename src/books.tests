import ./sheets { BadLine }

fn complaint(line: Str) -> Text {
  _ = parse("{line}\n") catch BadLine { message, .. } { return message }
  "none"
}

test "a book has known points, azimuths and angles from a backsight" {
  book = parse("known A 1.5 -2\nshot B A north 100g 3\nshot C B A 90d 0,25\n")
  azimuth = Shot { station: "A", backsight: none, angle: 8_100_000_000, distance: 3_000_000_000 }
  turned = Shot { station: "B", backsight: "A", angle: 8_100_000_000, distance: 250_000_000 }
  expect book.entries == [
    Entry { point: "A", source: :known(Position { east: 1_500_000_000, north: -2_000_000_000 }) },
    Entry { point: "B", source: :shot(azimuth) },
    Entry { point: "C", source: :shot(turned) },
  ]
}

test "a bad line says what's wrong with it" {
  expect complaint("known A 1 x") == "x isn't a coordinate in meters"
  expect complaint("known north 1 2") == "a point can't be named north"
  expect complaint("shot B A north 100 3").starts_with("100 isn't an angle")
  expect complaint("shot B A north 100g -3") == "-3 isn't a distance in meters"
  expect complaint(each("known A 1", "known A 1 2 3", "B A north 1g 3")).starts_with("expected")
}

test "a check is read like a shot, and counts toward the end line" {
  words = each("B A north 100g 3", "C B A 45-13-30 0,25")
  book = parse("shot {words}\ncheck {words}\nend 2\n")
  [Entry { point, source: :shot(shot) }, check] = book.entries else panic("there are two entries")
  expect book.is_closed() and check == Entry { point, source: :check(shot) }
}

test "a bad check is refused like a bad shot" {
  words = each("north A B 0g 1", "B north A 0g 1", "B A north 100 3", "B A north 100g -3")
  expect complaint("check {words}") == complaint("shot {words}")
  expect complaint("check B A 100g 3") == "expected `check POINT STATION BACKSIGHT ANGLE DISTANCE`"
}

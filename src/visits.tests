import ./samples { survey_of }
import ./stakes

fn findings(book: Str, log: Str, tolerance: Tolerance = 0) -> Text {
  current = survey_of([book])
  visits = find(stakes.standing(stakes.parse(log).entries), current, tolerance)
  visits
    .map(visit => match visit.finding {
      :off(offset, _) => "{visit.point} {offset.length()} {offset.compass_point()}"
      :unresolved => "{visit.point} unresolved"
    })
    .join(", ")
}

test "the direction is where the stake lies, seen from its point" {
  expect findings("known A 10.009 20.012\nknown B 1 1\n", "placed A 10 20\nplaced B 1 1\n")
    == "A 15 SW"
}

test "both sides are rounded to millimeters before they're compared" {
  expect findings("known A 10.0004 20\n", "placed A 9.9995 20\n") == ""
  expect findings("known A 10.0005 20\n", "placed A 10.0004 20\n") == "A 1 W"
}

test "a stake is listed once it's beyond the tolerance" {
  expect findings("known A 0.003 0.004\n", "placed A 0 0\n", 5) == ""
  expect findings("known A 0.001 0.005\n", "placed A 0 0\n", 5) == "A 5 S"
}

test "a stake whose point has no position is listed, whatever the tolerance" {
  expect findings("shot A A north 0g 1\n", "placed A 0 0\nplaced B 0 0\n", 1 << 56)
    == "A unresolved, B unresolved"
}

test "a stake may be at the other end of the grid" {
  expect findings("known A -100000000 -100000000\n", "placed A 100000000 100000000\n")
    == "A 282842712475 NE"
}

test "the compass point agrees with the azimuth" {
  for east in -30..=30 {
    for north in -30..=30 {
      if east == 0 and north == 0 { continue }
      eighths = (F64(east).atan2(F64(north)).to_degrees() / 45.0).round().to_int() else panic("NaN")
      expected = ["N", "NE", "E", "SE", "S", "SW", "W", "NW"][eighths.floor_mod(8)]
      expect Offset { east, north }.compass_point() == expected
    }
  }
}

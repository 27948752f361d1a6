import ./samples { survey_of }

fn Survey.describe(self, point: Str) -> Text {
  position = (@position(point) else return @cause(point).text()).rounded()
  "{grid.meters_text(position.east)} {grid.meters_text(position.north)}"
}

test "a traverse is worked out across books, in any order" {
  survey = survey_of([
    "shot D C B 100g 20\nshot C B A 100g 10\n",
    "shot B A north 100g 20\nknown A 345000 6300000\n",
  ])
  expect survey.describe("B") == "345020.000 6300000.000"
  expect survey.describe("C") == "345020.000 6300010.000"
  expect survey.describe("D") == "345000.000 6300010.000"
}

test "positions aren't rounded along a chain" {
  legs = List.filled_by(10, leg => "shot P{leg + 1} P{leg} north 0g 1.0004\n")
  expect survey_of(["known P0 0 0\n", legs.join("")]).describe("P10") == "0.000 10.004"
}

test "a chain breaks at a missing station or backsight" {
  survey = survey_of(["known A 0 0\nshot C B north 0g 1\nshot B X A 0g 1\nshot D A Y 0g 1\n"])
  expect survey.describe(each("B", "C", "X")) == "X is in no field book"
  expect survey.describe("D") == "Y is in no field book"
  expect survey.describe("A") == "0.000 0.000"
}

test "a loop leaves its points unresolved, and those that hang from it" {
  survey = survey_of(["known A 0 0\nshot D B A 0g 1\nshot B C A 0g 1\nshot C A B 0g 1\n"])
  expect survey.describe(each("B", "C", "D")) == "the chain loops through B"
  expect survey_of(["shot A A north 0g 1\n"]).describe("A") == "the chain loops through A"
}

test "a point may be repeated, but not with different values" {
  expect survey_of(["known A 1 2\n", "known A 1,0 2,0\n"]).describe("A") == "1.000 2.000"
  expect survey_of(["known A 1 2\nknown A 1 3\n"]).describe("A")
    == "A has different readings in book1"
  expect survey_of(["known A 1 2\nshot B A north 0g 1\n", "known A 1 3\n"]).describe("B")
    == "A has different readings in book1 and book2"
}

test "a shot that gives no position says why" {
  survey = survey_of(["known A 0 1\nshot B A A 0g 1\nshot C A north 0g 100000000\n"])
  expect survey.describe("B") == "the station of B is within 1 mm of its backsight"
  expect survey.describe("C") == "C would be over 100,000 km from the grid's origin"
}

test "a check defines no point and disputes no reading" {
  checks = "check B A north 0g 7\ncheck X A north 0g 1\n"
  survey = survey_of([checks, "known A 0 0\nshot B A north 0g 1\nshot C X north 0g 1\n{checks}"])
  expect survey.points() == ["A", "B", "C"] and survey.describe("B") == "0.000 1.000"
  expect survey.describe("C") == "X is in no field book"
}

// The model works in floating-point meters, with azimuths, and follows each chain by recursion.
type Name = a | b | c | d | e | f
type Meters = Int where 1 <= it <= 50
type Gons = Int where 0 <= it < 400
type Line = absent | known(Meters, Meters) | shot(Name, Name?, Gons, Meters)

fn model(lines: [Line; 6], point: Name, depth: Int) -> (F64, F64)? {
  if depth > lines.size { return none }
  match lines[Int(point)] {
    :absent => none
    :known(east, north) => (F64(east), F64(north))
    :shot(station, backsight, gons, distance) => {
      (east, north) = try model(lines, station, depth + 1)
      var azimuth = (F64(gons) * 0.9).to_radians()
      if backsight is some(name) {
        (back_east, back_north) = try model(lines, name, depth + 1)
        if (back_east - east).hypot(back_north - north) < 0.001 { return none }
        azimuth += (back_east - east).atan2(back_north - north)
      }

      (east + F64(distance) * azimuth.sin(), north + F64(distance) * azimuth.cos())
    }
  }
}

fn relies_on(lines: [Line; 6], point: Name) -> List<Name> {
  :shot(station, backsight, _, _) = lines[Int(point)] else return []
  if backsight is some(name) { [station, name] } else { [station] }
}

// Returns every point that this one is measured from, however indirectly.
fn chain(lines: [Line; 6], point: Name) -> Set<Name> {
  var found = Set.of(relies_on(lines, point))
  for _ in lines {
    found.extend(found.keys().flat_map(name => relies_on(lines, name)))
  }

  found
}

fn is_true_cause(lines: [Line; 6], point: Name, cause: Cause) -> Bool {
  blamed = Name.from_name(cause.point) else return false
  if blamed != point and not chain(lines, point).has(blamed) { return false }
  match cause.fault {
    :missing => lines[Int(blamed)] is :absent
    :looped => chain(lines, blamed).has(blamed)
    :misfire(:no_direction) => relies_on(lines, blamed) is [station, backsight]
      and model(lines, station, 0) is not none
      and model(lines, backsight, 0) is not none
    :misfire(:off_grid) | :conflict(_, _) => false
  }
}

test "every point agrees with a plain model" (lines: [Line; 6]) {
  var text = ""
  for point in Name.all {
    match lines[Int(point)] {
      :absent => {}
      :known(east, north) => text += "known {point} {east} {north}\n"
      :shot(station, backsight, gons, distance) =>
        text += "shot {point} {station} {backsight?.name else "north"} {gons}g {distance}\n"
    }
  }

  survey = survey_of([text])
  for point in Name.all {
    if model(lines, point, 0) is some((east, north)) {
      position = survey.position(point.name) else panic("{point} should be resolved")
      expect (F64(position.east) / 1e9 - east).hypot(F64(position.north) / 1e9 - north) < 1e-5
    } else {
      expect survey.position(point.name) is none
      expect survey.position(survey.cause(point.name).point) is none
      expect is_true_cause(lines, point, survey.cause(point.name))
    }
  }
}

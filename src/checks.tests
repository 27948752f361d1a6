import ./samples { shelf_of }

const control = "known A 0 0\nknown B 0 10.0004\nshot U GONE north 0g 1\nshot L L north 0g 1\n"

fn verdict(words: Str, limit: Tolerance = 10) -> Text {
  shelf = shelf_of([("book", "{control}check {words}\n")])
  match judge_all(shelf, Survey.of(shelf), limit)[0].verdict {
    :passed(offset) => "passed {offset.east} {offset.north}"
    :failed(offset) => "failed {offset.east} {offset.north}"
    :unresolved(cause) => cause.text()
  }
}

test "a check fails once it's beyond the limit, with both ends rounded to millimeters" {
  expect verdict("B A north 0g 10.0104") == "passed 0 10"
  expect verdict("B A north 0g 10.0105") == "failed 0 11"
  expect verdict("B A north 0g 9.9895") == "passed 0 -10"
  expect verdict("B A B 0g 10", limit: 0) == "passed 0 0"
}

test "the limit is compared with the misclosure's exact length" {
  expect verdict("B A north 0.006g 10.010") == "failed 1 10"
}

test "an unresolved check has the cause of its point, or else its station, or else its backsight" {
  expect verdict("X U L 0g 1") == "X is in no field book"
  expect verdict("B U L 0g 1") == "GONE is in no field book"
  expect verdict("B A L 0g 1") == "the chain loops through L"
}

test "a check that lands nowhere has the cause that a shot would" {
  expect verdict("B A A 0g 1") == "the station of B is within 1 mm of its backsight"
  expect verdict("A B north 0g 100000000") == "A would be over 100,000 km from the grid's origin"
}

test "checks are in the order of their books' names and then their lines, repeats and all" {
  (y, z) = ("check Y A north 0g 1\n", "check Z A north 0g 1\n")
  shelf = shelf_of([("b", "{z}{y}{z}"), ("a", z)])
  expect judge_all(shelf, Survey.of(shelf), 0).map(check => "{check.book} {check.point}")
    == ["a Z", "b Z", "b Y", "b Z"]
}

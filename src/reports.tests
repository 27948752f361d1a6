import ./books
import ./stakes

fn survey_of(book: Str) -> Survey {
  Survey.of(Map.of_pairs([("book", books.parse(book).entries)]))
}

fn list(book: Str, log: Str, notices: [Notice] = []) -> Text {
  (current, standing) = (survey_of(book), stakes.standing(stakes.parse(log).entries))
  visit_list(visits.find(standing, current, 0), standing.size, current, notices)
}

test "the list has the worst stake first, then ties by name, and then the unresolved" {
  book = "known A 0 0\nknown B 0 0\nknown C 0 0\nknown Ñ 10.009 20.012\nshot E X north 0g 1\n"
  log = "placed E 0 0\nplaced C 0.002 0\nplaced B 0 0.002\nplaced A 0 0\nplaced Ñ 10 20\n"
  expect list(book, log) == """
    Stakes to revisit: 4 of 5

    Stake  Off by  To the  Move it          New east  New north
    Ñ       15 mm  SW      9 mm E, 12 mm N    10.009     20.012
    B        2 mm  N       2 mm S              0.000      0.000
    C        2 mm  E       2 mm W              0.000      0.000

    Stake  Unresolved, because
    E      X is in no field book

    """
}

test "a notice comes first, and a file's name can't forge a line" {
  expect list("", "", [Notice { file: "a\nb", problem: "it's missing" }])
    == "Stakes to revisit: 0 of 0\n\nThis list may be out of date:\n  a\u{fffd}b: it's missing\n"
}

test "the points are listed by name" {
  expect point_list(survey_of("shot C X north 0g 1\nknown A -1.5 6300000\n")) == """
    Point    East        North
    A      -1.500  6300000.000
    C           -            -  unresolved: X is in no field book

    """
}

test "following the printed move puts a stake on its point" (east: i16, north: i16) {
  var (at_east, at_north) = (Int(east), Int(north))
  words = move_back(Offset { east, north }).replace(",", "").words().map(word => copy word)
  for move in words.chunks(3) {
    length = move[0].to_int() else panic("not a number")
    match move[2] {
      "E" => at_east += length
      "W" => at_east -= length
      "N" => at_north += length
      "S" => at_north -= length
      else => panic("not a direction")
    }
  }

  expect at_east == 0 and at_north == 0
}

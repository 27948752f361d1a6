import csv
import random
import ./samples { shelf_of, survey_of }
import ./stakes

fn list(book: Str, log: Str, notices: [Notice] = []) -> Text {
  (current, standing) = (survey_of([book]), stakes.standing(stakes.parse(log).entries))
  visit_list(visits.find(standing, current, 0), standing.size, current, notices)
}

test "the list has the worst stake first, then ties by name, and then the unresolved" {
  book = "known A 0 0\nknown B 0 0\nknown C 0 0\nknown Ñ 10.009 20.012\nshot E X north 0g 1\n"
  log = "placed E 0 0\nplaced C 0.002 0\nplaced B 0 0.002\nplaced A 0 0\nplaced Ñ 10 20\n"
  expect list(book, log) == """
    Stakes to revisit: 4 of 5

    Stake  Off by  To the  Move it          New east  New north
    Ñ       15 mm  SW      9 mm E, 12 mm N    10.009     20.012
    B        2 mm  N       2 mm S              0.000      0.000
    C        2 mm  E       2 mm W              0.000      0.000

    Stake  Unresolved, because
    E      X is in no field book

    """
}

test "a notice comes first, and a file's name can't forge a line" {
  expect list("", "", [Notice { file: "a\nb", problem: "it's missing" }])
    == "Stakes to revisit: 0 of 0\n\nThis list may be out of date:\n  a\u{fffd}b: it's missing\n"
}

test "the points are listed by name" {
  current = survey_of(["shot C X north 0g 1\nknown A -1.5 6300000\n"])
  expect point_list(current, [], Marks(), []) == """
    Point    East        North
    A      -1.500  6300000.000
    C           -            -  unresolved: X is in no field book

    """
}

test "the list of checks has every one, below the notices" {
  book = """
    known A 0 0
    known B 0 10
    check B A north 0.02g 10.003
    check B A north 0g 10
    check A B north 200g 10.9
    check X A B 0g 1

    """
  shelf = shelf_of([("mon.book", book)])
  judged = checks.judge_all(shelf, Survey.of(shelf), 10)
  expect check_list(judged, [Notice { file: "tue.book", problem: "it's missing" }]) == """
    These checks may be out of date:
      tue.book: it's missing

    Check  From  Book      Result
    B      A     mon.book  passes: 4 mm NE
    B      A     mon.book  passes: 0 mm
    A      B     mon.book  fails: 900 mm S
    X      A     mon.book  unresolved: X is in no field book

    """
}

// Returns where a stake ends up, if it's moved as the text says.
fn follow(moves: Str, east: Int, north: Int) -> (Int, Int) {
  var (at_east, at_north) = (east, north)
  words = moves.replace(",", "").words().map(word => copy word)
  for move in words.chunks(3) {
    length = move[0].to_int() else panic("not a number")
    match move[2] {
      "E" => at_east += length
      "W" => at_east -= length
      "N" => at_north += length
      "S" => at_north -= length
      else => panic("not a direction")
    }
  }

  (at_east, at_north)
}

test "following the printed move puts a stake on its point" (east: i16, north: i16) {
  expect follow(move_back(Offset { east, north }), east, north) == (0, 0)
}

fn in_meters(millimeters: Int) -> Text {
  sign = if millimeters < 0 { "-" } else { "" }
  "{sign}{millimeters.abs() / 1000}.{(millimeters.abs() % 1000).zero_pad(3)}"
}

fn draw_millimeters(edit rng: random.Rng) -> Int {
  limit = 10.pow(rng.below(8))
  if rng.below(3) == 0 { 0 } else { rng.between(-limit, limit) }
}

fn cells(line: Str) -> List<Text> {
  line.split_text("  ").map(cell => copy cell.trim()).filter(cell => not cell.is_empty())
}

// The proofs stop where the rows are lined up in columns, so this reads the text back.
test "the printed list has a true row for each stake that's off, worst first" (seed: u64) {
  var rng = random.new(seed), book = "", log = "", unresolved = Set<Text>()
  var off = Map<Text, ((Int, Int), (Int, Int))>()
  count = rng.below(30)
  for number in 0..count {
    name = "{"Ñ".repeat(rng.below(20))}{number}"
    point = (draw_millimeters(edit rng), draw_millimeters(edit rng))
    stake = (point.0 + draw_millimeters(edit rng), point.1 + draw_millimeters(edit rng))
    log += "placed {name} {in_meters(stake.0)} {in_meters(stake.1)}\n"
    if rng.below(5) == 0 {
      unresolved.add(name)
    } else {
      book += "known {name} {in_meters(point.0)} {in_meters(point.1)}\n"
      if stake != point { off[name] = (stake, point) }
    }
  }

  printed = list(book, log)
  lines = printed.lines()
  expect lines[0] == "Stakes to revisit: {off.size + unresolved.size} of {count}"

  var worst = Int.max_value()
  for line in lines[1..] {
    match cells(line) {
      [] | ["Stake", ..] => {}
      [name, why] => expect unresolved.swap_remove(name) and why == "{name} is in no field book"
      [name, off_by, _, moves, east, north] => {
        (stake, point) = off.swap_remove(name) else panic("{name} shouldn't have a row")
        expect follow(moves, stake.0, stake.1) == point
        expect east == in_meters(point.0) and north == in_meters(point.1)

        squared = (stake.0 - point.0).pow(2) + (stake.1 - point.1).pow(2)
        expect off_by == "{((4 * squared).isqrt() + 1) / 2} mm" and squared <= worst
        worst = squared
      }
      else => panic("{line} isn't a row")
    }
  }

  expect off.is_empty() and unresolved.is_empty()
}

fn export(book: Str, log: Str) -> Text {
  current = survey_of([book])
  export_lines(visits.find(stakes.standing(stakes.parse(log).entries), current, 0), current)
}

test "the export has the stakes that are off, in the list's order" {
  book = "known A 0 0\nknown B -0.5 0\nknown C 1 2\nknown D 10.009 20.012\n"
  log = "placed E 0 0\nplaced C 1 2.002\nplaced B -0.502 0\nplaced A 0 0\nplaced D 10 20\n"
  expect export(book, log) == "D,10.009,20.012\nB,-0.500,0.000\nC,1.000,2.000\n"
  expect export(book, "placed E 0 0\nplaced A 0 0\n") == ""
}

test "only a name with a comma or a double quote is quoted" {
  (name, cell) = each(("A,1", `"A,1"`), (`6"`, `"6"""`), (`"a",b`, `"""a"",b"`), ("=Ñ;'", "=Ñ;'"))
  expect export("known {name} 0 0\n", "placed {name} 1 1\n") == "{cell},0.000,0.000\n"
}

test "a CSV reader finds the printed list's names and coordinates in the export" (seed: u64) {
  var rng = random.new(seed), book = "", log = ""
  for number in 0..rng.below(30) {
    name =
      "{List.filled_by(rng.below(4), _ => [",", `"`, "Ñ", "-"][rng.below(4)]).join("")}{number}"
    (east, north) = (draw_millimeters(edit rng), draw_millimeters(edit rng))
    log += "placed {name} {in_meters(east + draw_millimeters(edit rng))} {in_meters(north)}\n"
    if rng.below(5) > 0 {
      book += "known {name} {in_meters(east)} {in_meters(north)}\n"
    }
  }

  var listed = List<List<Text>>()
  for line in list(book, log).lines() {
    if cells(line) is [name, _, _, _, east, north] and name != "Stake" {
      listed.push([name, east, north])
    }
  }

  expect csv.rows(export(book, log), ',') == listed
}

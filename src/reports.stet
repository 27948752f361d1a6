// The text of the return-visit list, of the lists of checks and points, and of the export.
import printf
import unicode
import ./checks { Check, Verdict }
import ./grid
import ./marking { Marks }
import ./survey { Survey }
import ./visits { Offset, Visit }

// Says that a file isn't being used as it stands, and why.
pub data Notice { file: Text, problem: Text }

pub fn Notice.text(self) -> Text {
  claim if "{@file}: {@problem}".chars.all(char => not char.is_unsafe_to_print()) {
    result == "{@file}: {@problem}"
  }

  printf.replace_control_chars("{@file}: {@problem}")
}

const off_header: List<Text> = ["Stake", "Off by", "To the", "Move it", "New east", "New north"]
const off_alignments: List<unicode.Align> = [:left, :right, :left, :left, :right, :right]
const unresolved_header: List<Text> = ["Stake", "Unresolved, because"]

pub fn visit_list(found: [Visit], stake_count: Int, current: Survey, notices: [Notice]) -> Text {
  // The count is that of the rows below it, and the list has nothing else but the notices.
  claim if rows_for(found, current) returns rows {
    result
      == "Stakes to revisit: {rows.off.size + rows.unresolved.size} of {stake_count}\n".bytes
        + notice_section(notices).bytes
        + table_section(off_header, rows.off, off_alignments).bytes
        + table_section(unresolved_header, rows.unresolved, []).bytes
  }

  claim every notice in notices { result.contains(notice.text()) }

  rows = rows_for(found, current)
  "Stakes to revisit: {found.size} of {stake_count}\n"
    + notice_section(notices)
    + table_section(off_header, rows.off, off_alignments)
    + table_section(unresolved_header, rows.unresolved, [])
}

fn notice_section(notices: [Notice]) -> Text {
  claim every notice in notices { result.contains(notice.text()) }

  if notices.is_empty() { "" } else { "\nThis list may be out of date:\n{notice_lines(notices)}" }
}

fn notice_lines(notices: [Notice]) -> Text {
  claim every notice in notices { result.contains(notice.text()) }

  notices.map(notice => "  {notice.text()}\n").join("")
}

fn table_section(header: List<Text>, rows: [List<Text>], alignments: [unicode.Align]) -> Text {
  claim if not rows.is_empty() {
    result == "\n{unicode.format_table([header] + rows, alignments)}"
  }

  if rows.is_empty() { "" } else { "\n{unicode.format_table([header] + rows, alignments)}" }
}

data Rows { off: List<List<Text>> = [], unresolved: List<List<Text>> = [] }

// The stakes that are farthest off come first.
fn rows_for(found: [Visit], current: Survey) -> Rows {
  // Each visit has a row, and there are no others.
  claim result.off.size + result.unresolved.size == found.size
  claim every visit in found { has_row(result, visit) }
  claim every row in result.off { is_row_of_stake_off(row, found) }

  var rows = Rows {}
  ordered = found.sorted_by(visit => (-squared_error(visit), visit.point[..]))
  for at, visit in ordered {
    invariant every earlier in ordered[..at] { has_row(rows, earlier) }

    match visit.finding {
      :off(offset, target) => rows.off.push(off_row(visit.point, offset, target))
      :unresolved => rows.unresolved.push([visit.point, current.cause(visit.point).text()])
    }
  }

  rows
}

fn squared_error(visit: Visit) -> i128 {
  if visit.finding is :off(offset, _) { offset.squared_length() } else { 0 }
}

spec fn has_row(rows: Rows, visit: Visit) -> Bool {
  match visit.finding {
    :off(offset, target) => any row in rows.off { shows(row, visit.point, offset, target) }
    :unresolved => any row in rows.unresolved { row.size == 2 and row[0] == visit.point }
  }
}

spec fn is_row_of_stake_off(row: [Text], found: [Visit]) -> Bool {
  any visit in found {
    visit.finding is :off(offset, target) and shows(row, visit.point, offset, target)
  }
}

// The row has the stake's name and offset, the move that undoes that, and its point's coordinates.
spec fn shows(row: [Text], point: Text, offset: Offset, target: grid.Rounded) -> Bool {
  row.size == 6
    and row[0] == point
    and row[1] == "{offset.length()} mm"
    and row[2] == offset.compass_point()
    and row[3] == move_by(-offset.east, -offset.north)
    and row[4] == grid.meters_text(target.east)
    and row[5] == grid.meters_text(target.north)
}

spec fn move_by(east: Int, north: Int) -> [u8] {
  separator = if east != 0 and north != 0 { ", " } else { "" }
  step(east, 'E', 'W') + separator + step(north, 'N', 'S')
}

spec fn step(millimeters: Int, forward: u8, back: u8) -> [u8] {
  if millimeters == 0 { return [] }
  signed_decimal(millimeters.abs()) + " mm " + [if millimeters > 0 { forward } else { back }]
}

fn off_row(point: Str, offset: Offset, target: grid.Rounded) -> List<Text> {
  claim shows(result, point, offset, target)

  [
    point,
    "{offset.length()} mm",
    offset.compass_point(),
    move_back(offset),
    grid.meters_text(target.east),
    grid.meters_text(target.north),
  ]
}

fn move_back(offset: Offset) -> Text {
  claim result == move_by(-offset.east, -offset.north)

  var moves = List<Text>()
  if offset.east != 0 {
    moves.push("{offset.east.abs()} mm {if offset.east < 0 { "E" } else { "W" }}")
  }

  if offset.north != 0 {
    moves.push("{offset.north.abs()} mm {if offset.north < 0 { "N" } else { "S" }}")
  }

  moves.join(", ")
}

// The file for the instrument. It's cut from the list's own rows, so the two can't disagree.
pub fn export_lines(found: [Visit], current: Survey) -> Text {
  // It has a line for each row of the list's first table, in order, and nothing else.
  claim if rows_for(found, current) returns rows { result == lines_for(rows.off) }

  var lines = ""
  rows = rows_for(found, current).off
  for at, row in rows {
    invariant lines == lines_for(rows[..at])

    lines.add("{csv_name(row[0])},{row[4]},{row[5]}\n")
  }

  lines
}

spec fn lines_for(rows: [List<Text>]) -> [u8] {
  rows.flat_map(row => if row is [name, _, _, _, east, north] {
    as_cell(name) + "," + east + "," + north + "\n"
  } else {
    []
  })
}

spec fn as_cell(name: [u8]) -> [u8] {
  if every byte in name { byte != ',' and byte != '"' } { return name }
  ['"'] + with_quotes_doubled(name) + ['"']
}

spec fn with_quotes_doubled(name: [u8]) -> [u8] {
  claim result == name.replace("\"", "\"\"")

  first = name.first() else return []
  (if first == '"' { [first, first] } else { [first] }) + with_quotes_doubled(name[1..])
}

fn csv_name(name: Str) -> Text {
  claim result == as_cell(name)

  if name.has(',') or name.has('"') { "\"{name.replace("\"", "\"\"")}\"" } else { name }
}

const check_header: List<Text> = ["Check", "From", "Book", "Result"]
const doubt_header: List<Text> = ["Stake", "In doubt, because of"]

// The end of the return-visit list.
pub fn check_section(judged: [Check], doubted: Marks, stakes: Map<Text, grid.Position>) -> Text {
  claim if not judged.is_empty() and rows_to_look_into(judged) returns rows {
    result
      == "\nChecks to look into: {rows.size} of {judged.size}\n".bytes
        + table_section(check_header, rows, []).bytes
        + table_section(doubt_header, doubt_rows(judged, doubted, stakes), []).bytes
  }

  if judged.is_empty() { return "" }
  rows = rows_to_look_into(judged)
  "\nChecks to look into: {rows.size} of {judged.size}\n"
    + table_section(check_header, rows, [])
    + table_section(doubt_header, doubt_rows(judged, doubted, stakes), [])
}

fn rows_to_look_into(judged: [Check]) -> List<List<Text>> {
  // Each check that doesn't pass has a row, and there are no others.
  claim result.size == judged.count(check => check.verdict is not :passed(_))
  claim every check in judged {
    check.verdict is :passed(_) or any row in result { names_check(row, check) }
  }

  judged.filter(check => not check.passes()).map(check => check_row(check))
}

spec fn names_check(row: [Text], check: Check) -> Bool {
  row.size == 4 and row[0] == check.point and row[1] == check.shot.station and row[2] == check.book
}

fn doubt_rows(
  judged: [Check],
  doubted: Marks,
  stakes: Map<Text, grid.Position>,
) -> List<List<Text>> {
  // Each stake in the ground whose point is in doubt has a row, and there are no others.
  claim every point: Text {
    (doubted.has(point) and stakes.has(point)) == any row in result { row.first() == point }
  }

  names = doubted.keys().filter(point => stakes.has(point)).sorted()
  names.map(stake => [stake, check_name(judged[doubted[stake]])])
}

fn check_name(check: Check) -> Text { "the check of {check.point} from {check.shot.station}" }

pub fn check_list(judged: [Check], notices: [Notice]) -> Text {
  claim every notice in notices { result.contains(notice.text()) }

  rows = judged.map(check => check_row(check))
  warning("These checks", notices) + unicode.format_table([check_header] + rows, [])
}

fn check_row(check: Check) -> List<Text> {
  claim names_check(result, check)

  [check.point, check.shot.station, check.book, verdict_text(check.verdict)]
}

fn verdict_text(verdict: Verdict) -> Text {
  match verdict {
    :passed(offset) if offset.squared_length() == 0 => "passes: 0 mm"
    :passed(offset) => "passes: {offset.length()} mm {offset.compass_point()}"
    :failed(offset) => "fails: {offset.length()} mm {offset.compass_point()}"
    :unresolved(cause) => "unresolved: {cause.text()}"
  }
}

pub fn point_list(current: Survey, judged: [Check], doubted: Marks, notices: [Notice]) -> Text {
  claim every notice in notices { result.contains(notice.text()) }
  claim result
    == warning("These coordinates", notices).bytes
      + point_table(point_rows(current, judged, doubted)).bytes

  warning("These coordinates", notices) + point_table(point_rows(current, judged, doubted))
}

fn warning(subject: Str, notices: [Notice]) -> Text {
  claim every notice in notices { result.contains(notice.text()) }

  if notices.is_empty() { "" } else { "{subject} may be out of date:\n{notice_lines(notices)}\n" }
}

const point_header: List<Text> = ["Point", "East", "North"]

fn point_table(rows: [List<Text>]) -> Text {
  unicode.format_table([point_header] + rows, [:left, :right, :right])
}

fn point_rows(current: Survey, judged: [Check], doubted: Marks) -> List<List<Text>> {
  claim every point in current.points() {
    any row in result { row.first() == point }
  }

  claim every row in result { is_marked_truly(row, current, doubted) }

  current.points().sorted().map(point => point_row(point, current, judged, doubted))
}

// A resolved point's row says that it's in doubt if it is, and otherwise ends at its coordinates.
spec fn is_marked_truly(row: [Text], current: Survey, doubted: Marks) -> Bool {
  point = row.first() else return false
  if current.position(point) is none { return row.size == 4 and row[3].starts_with("unresolved: ") }
  if doubted.has(point) {
    row.size == 4 and row[3].starts_with("in doubt: ")
  } else {
    row.size == 3
  }
}

fn point_row(point: Text, current: Survey, judged: [Check], doubted: Marks) -> List<Text> {
  claim result.first() == point and is_marked_truly(result, current, doubted)

  position = current.position(point)?.rounded()
    else return [point, "-", "-", "unresolved: {current.cause(point).text()}"]
  var row: List<Text> = [point, grid.meters_text(position.east), grid.meters_text(position.north)]
  if doubted.get(point) is some(index) { row.push("in doubt: {check_name(judged[index])}") }
  row
}

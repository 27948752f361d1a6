// The text of the return-visit list, and of the list of points.
import printf
import unicode
import ./grid
import ./survey { Survey }
import ./visits { Offset, Visit }

// Says that a file isn't being used as it stands, and why.
pub data Notice { file: Text, problem: Text }

pub fn Notice.text(self) -> Text { printf.replace_control_chars("{@file}: {@problem}") }

// The stakes that are farthest off come first.
pub fn visit_list(found: [Visit], stake_count: Int, current: Survey, notices: [Notice]) -> Text {
  var off = List<(i128, List<Text>)>(), unresolved = List<List<Text>>()
  for visit in found.sorted_by(visit => visit.point[..]) {
    match visit.finding {
      :off(offset, target) =>
        off.push((offset.squared_length(), off_row(visit.point, offset, target)))
      :unresolved => unresolved.push([visit.point, current.cause(visit.point).text()])
    }
  }

  off.sort_by(((squared_length, _)) => -squared_length)

  var sections: List<Text> = ["Stakes to revisit: {found.size} of {stake_count}\n"]
  if not notices.is_empty() {
    lines = notices.map(notice => "  {notice.text()}\n")
    sections.push("This list may be out of date:\n{lines.join("")}")
  }

  if not off.is_empty() {
    header: List<Text> = ["Stake", "Off by", "To the", "Move it", "New east", "New north"]
    rows = [header] + off.map(((_, row)) => row)
    sections.push(unicode.format_table(rows, [:left, :right, :left, :left, :right, :right]))
  }

  if not unresolved.is_empty() {
    header: List<Text> = ["Stake", "Unresolved, because"]
    sections.push(unicode.format_table([header] + unresolved, []))
  }

  sections.join("\n")
}

fn off_row(point: Str, offset: Offset, target: grid.Rounded) -> List<Text> {
  [
    point,
    "{offset.length()} mm",
    offset.compass_point(),
    move_back(offset),
    grid.meters_text(target.east),
    grid.meters_text(target.north),
  ]
}

fn move_back(offset: Offset) -> Text {
  var moves = List<Text>()
  if offset.east != 0 {
    moves.push("{offset.east.abs()} mm {if offset.east < 0 { "E" } else { "W" }}")
  }

  if offset.north != 0 {
    moves.push("{offset.north.abs()} mm {if offset.north < 0 { "N" } else { "S" }}")
  }

  moves.join(", ")
}

pub fn point_list(current: Survey) -> Text {
  var rows: List<List<Text>> = [["Point", "East", "North"]]
  for point in current.points().sorted() {
    if current.position(point)?.rounded() is some(position) {
      rows.push([point, grid.meters_text(position.east), grid.meters_text(position.north)])
    } else {
      rows.push([point, "-", "-", "unresolved: {current.cause(point).text()}"])
    }
  }

  unicode.format_table(rows, [:left, :right, :right])
}

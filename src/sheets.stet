// What field books and the stake log have in common: an entry on each line, comments after #, and
// an optional last line `end N`, which shows that the whole file has arrived.

// How a file ends. A last line is unfinished until it has a line break, unless it's the `end` line
// or filler below that. Filler is a comment, or just spaces.
pub type Ending =
  | open    // Its lines are all whole, but more may be on the way.
  | closed  // It has an `end` line that counts its entries.
  | unfinished_entry(line_number: Int)
  | unfinished_filler(line_number: Int)

pub data Sheet<T> { entries: List<T> = [], ending: Ending = :open }

pub fn Sheet.is_closed(self) -> Bool { @ending is :closed }

pub data BadEntry { message: Text }
pub data BadLine { line_number: Int, message: Text }

pub fn parse<T: Owned>(contents: [u8], parse_entry: fn([Str]) -> T fails BadEntry) -> Sheet<T> {
  // No line is passed over: each that isn't blank or a comment is an entry, or the `end` line.
  claim if succeeds and result.ending is not :unfinished_entry(_) {
    lines_of(contents).count(line => has_code(line))
      == result.entries.size + if result.is_closed() { 1 } else { 0 }
  }

  claim if succeeds and result.is_closed() {
    any line in lines_of(contents) { is_end_line(line.cut('#').0.trim(), result.entries.size) }
  }

  var sheet = Sheet<T> {}
  lines = (contents.strip_prefix("\u{feff}") else contents).split('\n').list()
  for index, line in lines {
    invariant lines[..index].count(earlier => has_code(earlier))
      == sheet.entries.size + if sheet.is_closed() { 1 } else { 0 }

    line_number = index + 1

    // If a CR was meant to end the line, a comment would hide the entries after it.
    if line.trim().has('\r') {
      fail BadLine { line_number, message: "a line has to end with LF or CR LF, and not CR alone" }
    }

    // A comment is cut off as bytes, so it may be in any encoding.
    code = line.cut('#').0.trim()
    if code.is_empty() { continue }

    // A line with no line break may have lost its last digits, and would still read as a number.
    // An `end` line is safe, since a count that has lost digits is wrong.
    is_right_end = is_end_line(code, sheet.entries.size)
    if line_number == lines.size and (sheet.is_closed() or not is_right_end) {
      sheet.ending = :unfinished_entry(line_number)
      return sheet
    }

    // If entries could follow an `end`, a file that was cut off there would look complete.
    if sheet.is_closed() {
      fail BadLine { line_number, message: "nothing may follow the `end` line" }
    }

    if is_right_end {
      sheet.ending = :closed
    } else {
      entry = parse_entry(entry_words(code, sheet.entries.size)) catch BadEntry { message } {
        fail BadLine { line_number, message }
      }

      sheet.entries.push(entry)
    }
  }

  if not sheet.is_closed() and ends_mid_line(contents) {
    sheet.ending = :unfinished_filler(lines.size)
  }

  sheet
}

fn ends_mid_line(contents: [u8]) -> Bool {
  text = contents.strip_prefix("\u{feff}") else contents
  not text.is_empty() and not text.ends_with("\n")
}

spec fn lines_of(contents: [u8]) -> [[u8]] {
  (contents.strip_prefix("\u{feff}") else contents).parts('\n')
}

spec fn has_code(line: [u8]) -> Bool { not line.cut('#').0.trim().is_empty() }

fn is_end_line(code: [u8], entry_count: Int) -> Bool {
  code.words().list() is ["end", count] and count.to_int() == entry_count
}

fn entry_words(code: [u8], entries_above: Int) -> List<Str> {
  text = code.utf8() else fail BadEntry { message: "the line isn't UTF-8" }
  if text.char_list().any(char => char != '\t' and char.is_unsafe_to_print()) {
    fail BadEntry { message: "the line has a control character" }
  }

  words = text.words().list()
  if words is ["end", ..] {
    fail BadEntry { message: "expected `end {entries_above}`, to count the entries above it" }
  }

  words
}

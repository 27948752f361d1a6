fn read(contents: [u8]) -> Sheet<Text> { parse(contents, words => words.join("|")) }

test "comments, blank lines, tabs, CR LF and a byte-order mark are allowed" {
  expect read("\u{feff}# Monday\r\n\r\n a\tb  # a note\r\nÑandú\n# the last word")
    == Sheet<Text> { entries: ["a|b", "Ñandú"], ending: :unfinished_filler(5) }
}

test "a comment needn't be UTF-8, but an entry has to be plain text" {
  expect read(concat(["a # ", [0xf1], "\n"])).entries == ["a"]
  expect read(concat(["a\n", [0xf1], "\n"])) fails BadLine { line_number: 2, .. }
  expect read(concat(["a", [0, 0], "b\n"])) fails BadLine { line_number: 1, .. }
}

test "a comment can't hide entries whose lines end with CR alone" {
  expect read(each("a\n# note\rb\r", "a\nb # note\rc\n", "a\nb\rc\r")) fails BadLine {
    line_number: 2,
    ..,
  }

  expect read("a # note\r\r\n") == Sheet<Text> { entries: ["a"] }
  expect read(each("\ra\n\r", "a\r\n# note\r"))
    == Sheet<Text> { entries: ["a"], ending: :unfinished_filler(2) }
}

test "a line isn't used until its line break arrives" {
  expect read("a 1\nb 25.0") == Sheet<Text> { entries: ["a|1"], ending: :unfinished_entry(2) }
}

test "an end line closes the sheet if its count is right" {
  expect read(each("a\nb\nend 2", "a\nb\nend 2\n\n# checked\n")).is_closed()
  expect read("end 0\n") == Sheet<Text> { ending: :closed }
  expect not read(each("a\nb\n", "a\nb\nend", "a\nb\nend 1", "a\nb\nend 2\nc")).is_closed()
  expect read(each("a\nb\nend 3\n", "a\nb\nend\n")) fails BadLine { line_number: 3, .. }
  expect read(each("a\nend 1\nb\n", "a\nend 1\nend 1\n")) fails BadLine { line_number: 3, .. }
}

test "a sheet that's cut off anywhere has only whole entries, and is closed only if it has all" {
  entries = List.filled_by(12, index => "ñ{index}00")
  contents = "\u{feff}{entries.join(" # note\r\n")}\r\nend 12\r\n"
  sheet = read(contents.bytes[..each(0..=contents.size)])
  expect sheet.entries == entries[..sheet.entries.size]
  if sheet.is_closed() { expect sheet.entries == entries }
}

test "no input panics" (contents: List<u8>) {
  _ = read(contents) catch _ { Sheet<Text> {} }
}

const monday = "known A 0 0\nshot B A north 100g 10\n"
const placed = "placed A 0 0\nplaced B 10 0\n"

// Each is a file's name, and a new version that can't be taken unless it's closed.
const lossy_versions: List<(Text, Text)> = [
  ("mon.book", "known A 0 0\nknown C 1 1\n"),
  ("mon.book", "known A 0 0\nshot B X north 100g 10\n"),
  ("mon.book", "{monday}known A 1 1\n"),
  (stake_log_name, "placed A 0 0\nplaced C 1 1\n"),
  (stake_log_name, "placed A 0 0\npulled B\n"),
]

fn whole(contents: [u8]) -> Found { :contents(copy contents, true) }

fn accepted_site() -> Site {
  Site.new(Map.of_pairs([("mon.book", books.parse(monday).entries)]), stakes.parse(placed).entries)
}

// Returns what the list says of that file, when the other is unchanged.
fn problems(name: Str, found: Found) -> List<Text> {
  snapshot = if name == stake_log_name {
    Snapshot { book_files: [File { name: "mon.book", found: whole(monday) }], stake_log: found }
  } else {
    Snapshot { book_files: [File { name, found }], stake_log: whole(placed) }
  }

  var state = accepted_site()
  snapshot.offer_to(edit state).map(notice => notice.problem)
}

fn advised_line(said: [Text]) -> Text? {
  for problem in said {
    if problem.cut_text("add the last line `").1 is some(rest) { return rest.trim_suffix("`") }
  }

  none
}

test "adding the line that a notice advises gets the file used, wherever it was cut off" {
  (name, entries) = each(lossy_versions)
  contents = "{entries}end {entries.lines().size}\n"
  arrived = contents[..each(0..=contents.size)]
  is_at_rest = each(true, false)

  advice = advised_line(problems(name, :contents(copy arrived.bytes, is_at_rest)))
  if is_at_rest and arrived == entries { expect advice is not none }
  if advice is some(line) {
    expect problems(name, whole("{arrived}\n{line}\n")).is_empty()
  }
}

test "a missing book is said to be missing, whatever book has its points" {
  other = each("", "known A 0 0\n", "{monday}known A 1 1\n", "known A 0 0\nshot B X north 0g 1\n")
  book_files = [
    File { name: "mon.book", found: :missing },
    File { name: "tue.book", found: whole(other) },
  ]
  var state = accepted_site()
  notices = Snapshot { book_files, stake_log: whole(placed) }.offer_to(edit state)
  expect notices[0].text().starts_with("mon.book: it's missing")
}

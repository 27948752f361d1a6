import ./samples { shelf_of }

const monday = "known A 0 0\nshot B A north 100g 10\n"
const placed = "placed A 0 0\nplaced B 10 0\n"

// Each is a file's name, and a new version that can't be taken unless it's closed.
const lossy_versions: List<(Text, Text)> = [
  ("mon.book", "known A 0 0\nknown C 1 1\n"),
  ("mon.book", "known A 0 0\nshot B X north 100g 10\n"),
  ("mon.book", "{monday}known A 1 1\n"),
  (stake_log_name, "placed A 0 0\nplaced C 1 1\n"),
  (stake_log_name, "placed A 0 0\npulled B\n"),
]

fn whole(contents: [u8]) -> Found { :contents(copy contents, true) }

fn accepted_site() -> Site {
  Site.new(shelf_of([("mon.book", monday)]), stakes.parse(placed).entries)
}

// Returns what the list says of that file, when the other is unchanged.
fn problems(name: Str, found: Found) -> List<Text> {
  snapshot = if name == stake_log_name {
    Snapshot { book_files: [File { name: "mon.book", found: whole(monday) }], stake_log: found }
  } else {
    Snapshot { book_files: [File { name, found }], stake_log: whole(placed) }
  }

  var state = accepted_site()
  snapshot.offer_to(edit state).map(notice => notice.problem)
}

fn advised_line(said: [Text]) -> Text? {
  for problem in said {
    if problem.cut_text("add the last line `").1 is some(rest) { return rest.trim_suffix("`") }
  }

  none
}

test "adding the line that a notice advises gets the file used, wherever it was cut off" {
  (name, entries) = each(lossy_versions)
  contents = "{entries}end {entries.lines().size}\n"
  arrived = contents[..each(0..=contents.size)]
  is_at_rest = each(true, false)

  advice = advised_line(problems(name, :contents(copy arrived.bytes, is_at_rest)))
  if is_at_rest and arrived == entries { expect advice is not none }
  if advice is some(line) {
    expect problems(name, whole("{arrived}\n{line}\n")).is_empty()
  }
}

test "a file that's cut off inside a comment reads like one that's cut inside an entry, if it's held" {
  (name, entries) = each(lossy_versions + [("mon.book", monday), (stake_log_name, placed)])
  lines = ["\u{feff}# Monday"] + entries.lines().map(line => "{line} # a note\r")
  above = lines[..each(0..=lines.size)].map(line => "{line}\n").join("")
  comment = "  # second setup\r"
  cut_off = above + comment[..each(1..=comment.size)]
  is_at_rest = each(true, false)

  said = problems(name, :contents(cut_off.bytes, is_at_rest))
  expect advised_line(said) is none
  if problems(name, :contents(above.bytes, is_at_rest)).is_empty() {
    expect said.is_empty()
  } else {
    expect said == problems(name, :contents("{above}kn".bytes, is_at_rest))
  }
}

test "a missing book is said to be missing, whatever book has its points" {
  other = each("", "known A 0 0\n", "{monday}known A 1 1\n", "known A 0 0\nshot B X north 0g 1\n")
  book_files = [
    File { name: "mon.book", found: :missing },
    File { name: "tue.book", found: whole(other) },
  ]
  var state = accepted_site()
  notices = Snapshot { book_files, stake_log: whole(placed) }.offer_to(edit state)
  expect notices[0].text().starts_with("mon.book: it's missing")
}

const tuesday = "known A 0 0\nknown C 1 1\n"
const shot_b = "shot B A north 100g 10\n"

// Offers the books to a site that has accepted Monday's and Tuesday's.
fn after_sync(book_files: [File]) -> (Site, List<Text>) {
  var state = Site.new(shelf_of([("mon.book", monday), ("tue.book", tuesday)]))
  snapshot = Snapshot { book_files: copy book_files, stake_log: whole(placed) }
  notices = snapshot.offer_to(edit state).map(notice => notice.text())
  (state, notices)
}

fn waits_for(book: Str) -> Text {
  "mon.book: it would leave a point without a position, so it waits for {book}"
}

test "a point that's moving to a cut-off book is kept, unless that looks whole" {
  contents = "\u{feff}{tuesday}\n  # From Monday\r\n{shot_b}end 3\n".bytes
  arrived = contents[..each(0..=contents.size)]
  (state, notices) = after_sync([
    File { name: "mon.book", found: whole("known A 0 0\nend 1\n") },
    File { name: "tue.book", found: whole(arrived) },
  ])

  if arrived.contains(shot_b) {
    expect state.current.has("B") and state.entries("mon.book").size == 1
  } else if arrived.contains(tuesday) and arrived.ends_with("\n") {
    expect not state.current.has("B") and notices.is_empty()
  } else {
    expect state.current.has("B") and notices[0] == waits_for("tue.book")
  }
}

// Each is a version of Tuesday's book, and whether it looks half-synced.
fn tuesday_versions() -> List<(Found, Bool)> {
  [
    (:unreadable(:denied), true),
    (whole("{tuesday}junk\n"), true),
    (whole("{tuesday}known D 1"), true),
    (whole("{tuesday}end 2\nknown D 1"), true),
    (whole("known A 0 0\n"), true),
    (:contents("known A 0 0\nknown C 2 2\nend 2\n".bytes, false), true),
    (:missing, true),
    (whole(tuesday), false),
    (whole("{tuesday}known A 1 1\n"), false),
    (whole("known A 0 0\nend 1"), false),
    (whole("{tuesday}end 2\n# checked"), false),
    (:contents("{tuesday}known D 2 2\n".bytes, false), false),
    (:contents("{tuesday}end 2".bytes, false), false),
  ]
}

test "a closed book that loses a point waits for the first book that looks half-synced, if any" {
  (found, is_half_synced) = each(tuesday_versions())
  (other, is_bad) = (each("a.book", "z.book"), each(false, true))
  lossy = each("known A 0 0\nend 1\n", "known A 0 0\nshot B X north 0g 1\nend 2\n")
  (state, notices) = after_sync([
    File { name: "mon.book", found: whole(lossy) },
    File { name: "tue.book", found },
    File { name: other, found: whole(if is_bad { "junk\n" } else { "" }) },
  ])

  var awaited = List<Text>()
  if is_half_synced { awaited.push("tue.book") }
  if is_bad { awaited.push(other) }
  if awaited.min() is some(first) {
    expect notices.has(waits_for(first)) and state.current.position("B") is not none
  } else {
    expect state.entries("mon.book") == books.parse(lossy).entries
  }
}

test "nothing waits for a book that has only been renamed" {
  (state, notices) = after_sync([
    File { name: "mon.book", found: whole("known A 0 0\nend 1\n") },
    File { name: "tue.book", found: :missing },
    File { name: "tuesday.book", found: whole(tuesday) },
  ])
  expect notices.is_empty() and not state.current.has("B")
}

const checked = "{tuesday}check B A north 100g 10\ncheck C A north 50g 1\ncheck B C A 0g 1\n"

test "a book that's cut off at any byte keeps its checks, and a closed book waits for it" {
  shelf = shelf_of([("mon.book", monday), ("tue.book", checked)])
  arrived = copy checked.bytes[..each(0..checked.size)]
  book_files = [
    File { name: "mon.book", found: whole("known A 0 0\nend 1\n") },
    File { name: "tue.book", found: :contents(arrived, each(true, false)) },
  ]

  var state = Site.new(shelf)
  notices = Snapshot { book_files, stake_log: whole(placed) }.offer_to(edit state)
  expect state.shelf == shelf and notices[0].text() == waits_for("tue.book")
}

import ./samples { offer_of, shelf_of }

// Takes each book's name and contents, before and after a sync. Returns the names that are chosen.
fn chosen(files: [(Text, Text, Text)], max_guesses: Int = default_max_guesses) -> List<Text> {
  shelf = shelf_of(files.map(((name, had, _)) => (name[..], had[..])))
  changed = files.filter(((_, had, has)) => had != has).map(((name, _, has)) => offer_of(name, has))

  choose(shelf, Survey.of(shelf), changed.sorted_by(book => book.name[..]), max_guesses)
    .map(book => book.name)
}

test "many books that repeat a benchmark are taken, among many that are held" {
  count = 40
  var files = List<(Text, Text, Text)>(), good = List<Text>()
  for day in 0..count {
    name = day.zero_pad(2)
    shot = "shot P{day} BM north 0g 1\n"
    files.push((name, "known BM 0 0\n{shot}", "known BM 1 0\n{shot}"))
    good.push(name)

    // It has the old benchmark, the new one or another, and a conflict, a break, a loop or a
    // misfire.
    fault = ["BM north 0g 1\nknown Q{day} 7 7", "X north 0g 1", "Q{day} north 0g 1", "BM BM 0g 1"]
    files.push(
      ("{name}b", "known Q{day} 0 0\n", "known BM {day % 3} 0\nshot Q{day} {fault[day % 4]}\n")
    )
  }

  files.push(("0", "", each("known BM 2 0\n", "known BM 0 0\nknown P9 0 0\n")))
  expect chosen(files) == good
}

test "a traverse can be reversed across two books, though either change alone makes a loop" {
  expect chosen([
    ("a", "known A 0 0\n", "shot A B north 300g 1\n"),
    ("b", "known C 0 0\n", "known C 0 0\nknown C 1 1\n"),
    ("c", "shot B A north 100g 1\n", "known B 1 0\n"),
  ]) == ["a", "c"]
}

test "of two changes that contradict each other, the one that has the first name is taken" {
  name = each("0", "b", "z")
  expect chosen([
    ("a", "known BM 0 0\n", "known BM 1 0\n"),
    ("c", "known BM 0 0\n", "known BM 1 0\n"),
    (name, "", "known BM 0 0\n"),
  ]) == if name == "0" { ["0"] } else { ["a", "c"] }
}

test "books that take too many guesses are held, and don't hold up the others" {
  stations = ["A", "B", "C"]
  known = stations.map(station => "known P{station} 0 0\n").join("")
  shot = stations.map(station => "shot P{station} {station} north 0g 1\n").join("")
  var files: List<(Text, Text, Text)> = [
    ("a", "known BM 0 0\n", "known BM 1 0\n"),
    ("moved", "known M 0 0\n{known}", "known M 1 0\n{shot}"),
    ("z", "known BM 0 0\n", "known BM 1 0\n"),
  ]

  // Each of the moved book's new stations is in two new books, which disagree. They have its
  // corrected mark too, so none can be taken without it.
  for station in stations {
    for east in [1, 2] {
      files.push(("new {station}{east}", "", "known M 1 0\nknown {station} {east} 0\n"))
    }
  }

  expect chosen(files, max_guesses: 3) == ["a", "moved", "new A1", "new B1", "new C1", "z"]
  expect chosen(files, max_guesses: 1) == ["a", "z"]
}

test "a backsight that falls on its station can be mended by a book further up the chain" {
  expect chosen([
    ("a", "shot C A north 0g 1\n", "shot C A B 0g 1\n"),
    ("b", "known A 0 0\nshot B D north 100g 1\n", "known A 0 0\nshot B D north 100g 1\n"),
    ("c", "", "known A 7 7\n"),
    ("d", "known D -1 0\n", "known D -2 0\n"),
  ]) == ["a", "d"]
}

// A search for each shot would take far longer than a test may.
test "however a closed book loses a station's many shots, the open books are soon chosen" {
  (station, rest) = each(
    ("T", "known T 0 10\n"),                 // It's on its backsight,
    ("B", ""),                               // or is its own backsight,
    ("T", "shot T T north 0g 1\n"),          // or loops,
    ("T", "shot T S S 0g 1\n"),              // or has no direction itself,
    ("T", "shot T S north 0g 100000000\n"),  // or is off the grid,
    ("T", "known T 1 1\nknown T 2 2\n"),     // or is in dispute,
    ("T", ""),                               // or is missing.
  )

  shots = List.filled_by(3000, index => "shot P{index} S B {index % 400}g {index}\n").join("")
  moved = shots.replace(" S B ", " {station} B ") + rest
  control = "known S 0 1\nknown B 0 10\n"
  shelf = shelf_of([("control", control), ("fan", shots)])

  var changed: List<BookOffer> = [offer_of("fan", "{moved}end {moved.lines().size}\n")]
  for day in 0..3 {
    changed.push(offer_of("new {day}", "{control}shot Q{day} S B 0g 1\n"))
  }

  expect choose(shelf, Survey.of(shelf), changed) == changed
}

test "a shot that's in dispute doesn't keep the others from its setup from being saved" {
  shots = "shot P S north 0g 1\nshot Q S north 0g 2\n"
  shelf = shelf_of([("fan", "known S 0 0\n{shots}")])
  changed: List<BookOffer> = [
    offer_of("fan", "{shots.replace(" S ", " T ")}known S 0 0\nknown P 7 7\nend 4\n"),
    offer_of("new 1", "known T 1 1\nknown T 2 2\n"),
    offer_of("new 2", "known T 3 3\n"),
  ]
  expect choose(shelf, Survey.of(shelf), changed).map(book => book.name) == ["fan", "new 2"]
}

// Returns the names that are chosen when the closed book drops all of its 3,000 shots and Q.
fn chosen_after_drop(open: [(Text, Text)]) -> List<Text> {
  shots = lines_for(index => "shot P{index} BM north 0g 1")
  shelf = shelf_of([("closed", "known BM 0 0\n{shots}known Q 0 0\n"), ("mark", "known M 0 0\n")])
  changed = [offer_of("closed", "known BM 1 0\nend 1\n")]
    + open.map(((name, contents)) => offer_of(name, contents))
  choose(shelf, Survey.of(shelf), changed).map(book => book.name)
}

fn lines_for(line: fn(Int) -> Text) -> Text {
  List.filled_by(3000, index => "{line(index)}\n").join("")
}

// A search for each shot would take far longer than a test may. In each case `new` or `mark` could
// be taken but not both, and only `new` saves a point.
test "however the dropped shots fail, a point that's in the same book is still saved" {
  (shots, mark) = each(
    (lines_for(index => "shot P{index} S{index} north 0g 1"), ""),
    (lines_for(index => "shot P{index} P{index} north 0g 1"), ""),
    (lines_for(index => "shot P{index} BM north 100g 100000000"), ""),
    (lines_for(index => "known P{index} 0 0\nknown P{index} 1 1"), ""),
    (
      lines_for(index => "shot P{index} S{index} north 0g 1"),
      lines_for(index => "known S{index} 0 0"),
    ),
  )
  open: List<(Text, Text)> = [
    ("mark", "known M 1 1\n{mark}"),
    ("new", "known M 0 0\n{shots}known Q 0 0\n"),
  ]
  expect chosen_after_drop(open) == ["closed", "new"]
}

test "an old backup costs no guesses, so any number of other books can save its points" {
  shots = lines_for(index => "shot P{index} BM north 0g 1")
  var open: List<(Text, Text)> = [("backup", "known BM 0 0\n{shots}")]
  for day, lines in shots.lines().chunks(20).list() {
    open.push(("new {day}", "known M 0 0\n{lines.join("\n")}\n"))
  }

  // This has the first name, and would keep out any book that's left until later.
  open.insert(1, ("mark", "known M 1 1\n"))
  expect chosen_after_drop(open) == ["closed"] + open[2..].map(((name, _)) => name)
}

test "of two books that contradict each other, the one that saves the earlier point is taken" {
  (first, second) = each(("P1", "P2"), ("P2", "P1"))
  open: List<(Text, Text)> = [
    ("mark", "known M 1 1\nshot P0 X north 0g 1\nknown {first} 0 0\n"),
    ("new", "known M 0 0\nknown {second} 0 0\n"),
  ]
  expect chosen_after_drop(open) == ["closed", if first == "P1" { "mark" } else { "new" }]
}

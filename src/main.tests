// The tests in scenes/ run the real main on a simulated machine, and this has the helpers and sites
// that they share.
import server/scenarios {
  CommandResult, becomes_true, read_file, run_command, start_command, write_file,
}

pub fn with_empty_disk(scene: fn()) { scenarios.run(main, autostart: false, scene) }

pub fn once(options: Str = "") -> CommandResult { run_command("site out --once {options}") }

pub fn saved_list() -> Text { read_file("out/return-visit.txt") else "no list" }

pub fn expect_list(exit_code: Int, list: Str, options: Str = "") {
  result = once(options)
  expect result.stdout == list and saved_list() == list
  expect result.exit_code == exit_code
}

// What points.txt or checks.txt should be, if it has that table and the list is as it's now saved.
pub fn under_notices(table: Str, subject: Str = "coordinates") -> Text {
  lines = saved_list().lines().filter(line => {
    line.starts_with("  ") and not line.starts_with("  stakes.txt: ")
  })

  if lines.is_empty() { return table }
  "These {subject} may be out of date:\n{lines.join("\n")}\n\n{table}"
}

pub fn conflict_notice(book: Str, point: Str, rivals: Str, entry_count: Int) -> Text {
  "  {book}: it would leave {point} unresolved ({point} has different readings in {rivals}), "
    + "so it may be half-synced. If it's complete, add the last line `end {entry_count}`\n"
}

pub fn waits(book: Str, awaited: Str) -> Text {
  "  {book}: it would leave a point without a position, so it waits for {awaited}\n"
}

// Most scenes start with Monday's book, and with its two stakes in the right places.
pub const monday = "known A 100 200\nshot B A north 100g 10\nshot C B A 100g 5\n"
pub const placed = "placed B 110 200\nplaced C 110 205\n"
pub const all_right = "Stakes to revisit: 0 of 2\n"
pub const no_checks = "Check  From  Book  Result\n"
pub const both_off = """
  Stakes to revisit: 2 of 2

  Stake  Off by  To the  Move it  New east  New north
  B       20 mm  W       20 mm E   110.020    200.000
  C       20 mm  W       20 mm E   110.020    205.000

  """

pub fn corrected(distance: Str) -> Text { monday.replace("g 10\n", "g {distance}\n") }

pub fn with_site(scene: fn()) {
  files: [(Str, [u8]); 2] = [("site/mon.book", monday), ("site/stakes.txt", placed)]
  scenarios.run(main, autostart: false, files: files, scene)
}

pub fn start_watching() -> scenarios.HostProcess {
  process = start_command("site out")
  expect becomes_true(1s, () => saved_list() == all_right)
  process
}

pub const b_is_off = """
  Stake  Off by  To the  Move it  New east  New north
  B       20 mm  W       20 mm E    10.020      0.000

  """

// Runs the scene once B has been listed as 20 mm off.
pub fn with_b_off(scene: fn()) {
  with_empty_disk(() => {
    write_file("site/mon.book", "known A 0 0\n# second setup\nshot B A north 100g 10.020\n")
    write_file("site/stakes.txt", "placed B 10 0\n")
    expect_list(0, "Stakes to revisit: 1 of 1\n\n{b_is_off}")
    scene()
  })
}

// It's `with_b_off`'s book from before B was corrected.
pub const old_copy = "known A 0 0\nshot B A north 100g 10.000\n"

const day_shots: List<Text> = [
  "shot P1 BM1 north 100g 25.000\n",
  "shot P2 BM1 north 0g 10.000\n",
  "shot P3 BM1 north 200g 5.000\n",
]

// Each day's book repeats the benchmark, and has one shot from it.
pub fn day_book(day: Int, east: Str) -> Text {
  "known BM1 {east} 6300000.000\n{day_shots[day - 1]}"
}

// These are the days' lines once the benchmark has been corrected, and then P1's shot too.
pub const bm1 = "known BM1 345000.050 6300000.000\n"
pub const p1 = "shot P1 BM1 north 100g 25.010\n"
pub const p2 = "shot P2 BM1 north 0g 10.000\n"

pub const two_stakes = "placed P1 345025.000 6300000.000\nplaced P2 345000.000 6300010.000\n"

// The list once the stakes of the first two days are west of their points, by these millimeters.
pub fn both_west(first: Int, second: Int, held: Str = "") -> Text {
  section = if held.is_empty() { "" } else { "This list may be out of date:\n{held}\n" }
  """
    Stakes to revisit: 2 of 2

    {section}Stake  Off by  To the  Move it    New east    New north
    P1      {first} mm  W       {first} mm E  345025.0{first}  6300000.000
    P2      {second} mm  W       {second} mm E  345000.0{second}  6300010.000

    """
}

test "a wrong command line is refused" with scenarios {
  with_site(() => {
    expect once("--tolerance -1").exit_code == 2
    expect once("--misclosure -1").exit_code == 2
    expect run_command("nowhere out")
      == CommandResult { exit_code: 1, stderr: "stakewatch: \"nowhere\": no such file or folder\n" }
  })
}

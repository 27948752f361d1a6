// These tests, and those in scenes/, run the real main on a simulated machine.
import codec
import io
import sim
import tasks
import server/scenarios {
  CommandResult, becomes_true, check_concurrent, consistently, main_host, read_file, remove_file,
  run_command, start_command, write_file,
}

pub const monday = "known A 100 200\nshot B A north 100g 10\nshot C B A 100g 5\n"
pub const placed = "placed B 110 200\nplaced C 110 205\n"
pub const all_right = "Stakes to revisit: 0 of 2\n"
pub const no_checks = "Check  From  Book  Result\n"
pub const both_off = """
  Stakes to revisit: 2 of 2

  Stake  Off by  To the  Move it  New east  New north
  B       20 mm  W       20 mm E   110.020    200.000
  C       20 mm  W       20 mm E   110.020    205.000

  """

pub fn with_empty_disk(scene: fn()) { scenarios.run(main, autostart: false, scene) }

// Starts with Monday's book, and with its two stakes in the right places.
pub fn with_site(scene: fn()) {
  files: [(Str, [u8]); 2] = [("site/mon.book", monday), ("site/stakes.txt", placed)]
  scenarios.run(main, autostart: false, files: files, scene)
}

pub fn once(options: Str = "") -> CommandResult { run_command("site out --once {options}") }

pub fn expect_list(exit_code: Int, list: Str, options: Str = "") {
  result = once(options)
  expect result.stdout == list and saved_list() == list
  expect result.exit_code == exit_code
}

pub fn saved_list() -> Text { read_file("out/return-visit.txt") else "no list" }

pub fn corrected(distance: Str) -> Text { monday.replace("g 10\n", "g {distance}\n") }

test "a correction lists the stakes that depend on it" with scenarios {
  with_site(() => {
    expect once().stdout == all_right
    write_file("site/mon.book", corrected("10.020"))
    result = once()
    expect result.exit_code == 0 and result.stdout == both_off
  })
}

test "small corrections add up, until the stake is placed again" with scenarios {
  with_site(() => {
    for distance in ["10.002", "10.004", "10.0054"] {
      write_file("site/mon.book", corrected(distance))
      expect once("--tolerance 5").stdout == all_right
    }

    write_file("site/mon.book", corrected("10.0055"))
    expect once("--tolerance 5").stdout.starts_with("Stakes to revisit: 2 of 2")
    write_file("site/stakes.txt", "{placed}placed B 110.006 200\npulled C\n")
    expect once().stdout == "Stakes to revisit: 0 of 1\n"
  })
}

test "only the site's own books are read" with scenarios {
  with_site(() => {
    for name in [".mon.book", "mon.book.tmp", "notebook", "old/mon.book"] {
      write_file("site/{name}", "junk\n")
    }

    write_file("site/TUE.BOOK", "known D 1 2\n")
    write_file("site/stakes.txt", "placed D 1 2\n")
    expect once().stdout == "Stakes to revisit: 0 of 1\n"
  })
}

test "a wrong command line is refused" with scenarios {
  with_site(() => {
    expect once("--tolerance -1").exit_code == 2
    expect once("--misclosure -1").exit_code == 2
    expect run_command("nowhere out")
      == CommandResult { exit_code: 1, stderr: "stakewatch: \"nowhere\": no such file or folder\n" }
  })
}

// What points.txt or checks.txt should be, if it has that table and the list is as it's now saved.
pub fn under_notices(table: Str, subject: Str = "coordinates") -> Text {
  lines = saved_list().lines().filter(line => {
    line.starts_with("  ") and not line.starts_with("  stakes.txt: ")
  })

  if lines.is_empty() { return table }
  "These {subject} may be out of date:\n{lines.join("\n")}\n\n{table}"
}

test "the lists are saved, and the site's files are left alone" with scenarios {
  with_site(() => {
    out = each("out", "site", "site/out")
    expect run_command("site {out} --once").exit_code == 0
    expect read_file("{out}/return-visit.txt") == all_right
    expect read_file("{out}/points.txt") == """
      Point     East    North
      A      100.000  200.000
      B      110.000  200.000
      C      110.000  205.000

      """
    expect read_file("{out}/checks.txt") == no_checks
    expect read_file("site/mon.book") == monday and read_file("site/stakes.txt") == placed
  })
}

test "a damaged memory is reported, and isn't overwritten" with scenarios {
  with_site(() => {
    write_file("out/accepted.dat", "junk")
    result = once()
    expect result.exit_code == 1 and result.stderr.contains("is damaged")
    expect read_file("out/accepted.dat") == "junk"
  })
}

// This is accepted.dat as it was saved before there were checks. B's distance is 10.020, and the
// stake log has a pulled stake too.
const saved_before_checks = """
  828c2ba2eba4023f749bea4142c1796482eb496f721c00d0ed902e1c00cc829c194143c1796482eb496f721c00c2f3ba
  2f1c00cc829c194141c1796482eb496f721b00ca9a3b1b00ca9a3b4141c020ed62486d6f6e2e626f6f6ba30217323f74
  c1c43e82eb496f721c00d0ed902e1c00e87648174141c1b24a847909d13ac4824ce9e01c00113d550241411c0031cce2
  014142c1b24a847909d13ac4824ce941411c00f2052a0141421c0031cce2014143
  """

test "an OUT from before there were checks opens with all that it remembers" with scenarios {
  with_site(() => {
    saved = codec.from_hex(saved_before_checks.replace("\n", "")) else panic("it's hex")
    write_file("out/accepted.dat", saved)
    remove_file("site/mon.book")
    write_file("site/stakes.txt", "")
    expect once().exit_code == 3
    expect saved_list().ends_with(both_off.trim_prefix("Stakes to revisit: 2 of 2\n"))
  })
}

test "two runs at once act as if one ran after the other" with scenarios {
  with_site(() => check_concurrent("site out --once", "site out --once", busy: [
    "another stakewatch",
  ]))
}

test "a book that's rewritten during a run is used whole or held, whenever that happens"
    with scenarios {
  set_time_limit(120s)
  with_site(() => {
    var seen = List<Text>(), operation = 1
    while seen.last() != "old" {
      write_file("site/mon.book", monday)
      expect once().stdout == all_right
      (result, _) = sim.pause_at_file_operation(
        operation,
        1m,
        () => once(),
        _ => write_file("site/mon.book", corrected("10.020")),
      )
      seen.push(
        if result.stdout == both_off {
          "new"
        } else if result.stdout == all_right {
          "old"
        } else {
          result.stdout
        }
      )
      operation += 1
    }

    seen.dedup()
    notice = "mon.book: its corrections wait until the program that's writing it closes it"
    expect seen == ["new", "{all_right}\nThis list may be out of date:\n  {notice}\n", "old"]
  })
}

test "whatever fails, the list is whole, and a point that was shown isn't forgotten"
    with scenarios {
  with_site(() => {
    _ = once()
    write_file("site/mon.book", "{corrected("10.020")}known D 1 2\n")
    simulate(() => { _ = once() })
    scenarios.power_loss()
    expect saved_list() == all_right
      or saved_list() == both_off
      or saved_list().contains("can't be read")
    was_shown = scenarios.holds(read_file("out/points.txt"), "\nD ")

    write_file("site/mon.book", "")
    expect once().exit_code == 3
    expect scenarios.holds(read_file("out/points.txt"), "\nC ")
    if was_shown { expect scenarios.holds(read_file("out/points.txt"), "\nD ") }
  })
}

test "the log tells appended readings from corrections, even across runs" with scenarios {
  with_site(() => {
    _ = once()
    write_file("site/mon.book", "{corrected("10.020")}known D 1 2\n")
    expect once().stderr
      == "mon.book: 1 appended (D), 1 corrected (B)\npoints: 1 resolved (D), 2 moved (B C)\n"
    expect once().stderr == ""
  })
}

pub fn start_watching() -> scenarios.HostProcess {
  process = start_command("site out")
  expect becomes_true(1s, () => saved_list() == all_right)
  process
}

test "the watcher follows the books and the stake log, until it's told to stop" with scenarios {
  with_site(() => {
    process = start_watching()
    write_file("site/mon.book", corrected("10.020"))
    expect becomes_true(1s, () => saved_list() == both_off)
    write_file("site/stakes.txt", "{placed}placed B 110.02 200\nplaced C 110.02 205\n")
    expect becomes_true(1s, () => saved_list() == all_right)

    process.signal(:term)
    expect process.wait_for_exit(1s) == 143
    expect process.stderr() == """
      mon.book: 3 appended (A B C)
      points: 3 resolved (A B C)
      stake log: grown, now 2 entries
      stakes to revisit: 0
      mon.book: 1 corrected (B)
      points: 2 moved (B C)
      stakes to revisit: 2
      stake log: grown, now 4 entries
      stakes to revisit: 0

      """
  })
}

test "a book that arrives a few bytes at a time never withdraws a point" with scenarios {
  with_site(() => {
    _ = start_watching()
    points = read_file("out/points.txt") else panic("it was saved")
    contents = corrected("10.020")
    for size in 0..contents.size by 6 {
      write_file("site/mon.book", contents[..size])
      expect consistently(500ms, () => read_file("out/points.txt") == under_notices(points))
      expect saved_list().contains("may be half-synced")
    }

    write_file("site/mon.book", contents)
    expect becomes_true(1s, () => saved_list() == both_off)
  })
}

test "a sync that never pauses doesn't starve the list" with scenarios {
  with_site(() => {
    _ = start_watching()
    for _ in 0..30 {
      write_file("site/mon.book", corrected("10.020"))
      _ = tasks.sleep(100ms)
    }

    expect saved_list() == both_off
  })
}

test "a change that the system doesn't report is found by polling" with scenarios {
  with_site(() => {
    can_watch = each(true, false)
    if not can_watch { main_host().edit_disk((edit disk) => disk.max_watches = 0) }
    process = start_watching()
    main_host().edit_disk((edit disk) => disk.files["site/mon.book"] = corrected("10.020").bytes)
    expect becomes_true(if can_watch { 31s } else { 3s }, () => saved_list() == both_off)
    expect process.stderr().contains("polling") == not can_watch
  })
}

test "the watcher reports a full disk once, and catches up when there's room" with scenarios {
  with_site(() => {
    process = start_watching()
    write_file("site/mon.book", corrected("10.020"))
    scenarios.set_disk_fault(:full)
    expect consistently(10s, () => saved_list() == all_right)
    expect process.stderr().count("can't be saved") == 1
    scenarios.set_disk_fault(:ok)
    expect becomes_true(3s, () => saved_list() == both_off)
  })
}

test "a second watcher refuses to start" with scenarios {
  with_site(() => {
    _ = start_watching()
    expect run_command("site out")
      == CommandResult { exit_code: 1, stderr: "stakewatch: another stakewatch is using out\n" }
  })
}

test "whenever OUT is replaced, the watcher leaves the new folder alone, and stops" with scenarios {
  set_time_limit(120s)
  with_site(() => {
    process = start_watching()
    _ = tasks.sleep(1s)
    theirs = ["out/accepted.dat", "out/return-visit.txt", "out/points.txt", "out/checks.txt"]
    write_file("site/mon.book", corrected("10.020"))

    operation = each(1..=100)
    (_, replaced) = sim.pause_at_file_operation(
      operation,
      1m,
      () => tasks.sleep(1s),
      _ => {
        io.rename("out", "old-out")
        for path in theirs { write_file(path, "another run's") }
      },
    )

    if operation == 100 { expect replaced is none }  // So no operation was left out.
    if replaced is none { return }
    _ = tasks.sleep(1m)
    expect theirs.all(path => read_file(path) == "another run's")
    expect process.wait_for_exit(1s) == 1
  })
}

const day_shots: List<Text> = [
  "shot P1 BM1 north 100g 25.000\n",
  "shot P2 BM1 north 0g 10.000\n",
  "shot P3 BM1 north 200g 5.000\n",
]

// Each day's book repeats the benchmark, and has one shot from it.
pub fn day_book(day: Int, east: Str) -> Text {
  "known BM1 {east} 6300000.000\n{day_shots[day - 1]}"
}

// The list once the stakes of the first two days are west of their points, by these millimeters.
pub fn both_west(first: Int, second: Int, held: Str = "") -> Text {
  section = if held.is_empty() { "" } else { "This list may be out of date:\n{held}\n" }
  """
    Stakes to revisit: 2 of 2

    {section}Stake  Off by  To the  Move it    New east    New north
    P1      {first} mm  W       {first} mm E  345025.0{first}  6300000.000
    P2      {second} mm  W       {second} mm E  345000.0{second}  6300010.000

    """
}

pub fn conflict_notice(book: Str, point: Str, rivals: Str, entry_count: Int) -> Text {
  "  {book}: it would leave {point} unresolved ({point} has different readings in {rivals}), "
    + "so it may be half-synced. If it's complete, add the last line `end {entry_count}`\n"
}

test "numbers with many decimals are read, in a book and in the stake log" with scenarios {
  with_site(() => {
    write_file(
      "site/mon.book",
      """
        known BM1 345000.000000000001 6300000
        shot A BM1 north 45.22583333d 100
        shot B BM1 north 50,25092593g 100
        shot C BM1 north 45-13-59.999 100
        shot D BM1 north 100g 25.000000000001

        """,
    )
    write_file(
      "site/stakes.txt",
      """
        placed A 345070.989 6300070.431
        placed B 345070.989 6300070.431
        placed C 345070.989 6300070.431
        placed D 345025.003999999999 6300000.000

        """,
    )
    result = once()
    expect result.exit_code == 0
    expect result.stdout == """
      Stakes to revisit: 2 of 4

      Stake  Off by  To the  Move it           New east    New north
      C       13 mm  NW      9 mm E, 9 mm S  345070.998  6300070.422
      D        4 mm  E       4 mm W          345025.000  6300000.000

      """
  })
}

test "an angle with many decimals that's over a full turn is a bad line" with scenarios {
  with_site(() => {
    remove_file("site/mon.book")
    write_file("site/a.book", "known BM1 0 0\nshot A BM1 north 400.12345678g 10\n")
    write_file("site/stakes.txt", "placed BM1 0 0\n")
    result = once()
    expect result.exit_code == 3
    expect result.stdout == """
      Stakes to revisit: 1 of 1

      This list may be out of date:
        a.book: line 2: 400.12345678g isn't an angle such as 50.25g, 45.225d or 45-13-30. No change to the file is used until that's mended

      Stake  Unresolved, because
      BM1    BM1 is in no field book

      """
  })
}

pub const bm1 = "known BM1 345000.050 6300000.000\n"
pub const p1 = "shot P1 BM1 north 100g 25.010\n"
pub const p2 = "shot P2 BM1 north 0g 10.000\n"
pub const two_stakes = "placed P1 345025.000 6300000.000\nplaced P2 345000.000 6300010.000\n"

pub fn waits(book: Str, awaited: Str) -> Text {
  "  {book}: it would leave a point without a position, so it waits for {awaited}\n"
}

pub const b_is_off = """
  Stake  Off by  To the  Move it  New east  New north
  B       20 mm  W       20 mm E    10.020      0.000

  """

// Runs the scene once B has been listed as 20 mm off.
pub fn with_b_off(scene: fn()) {
  with_empty_disk(() => {
    write_file("site/mon.book", "known A 0 0\n# second setup\nshot B A north 100g 10.020\n")
    write_file("site/stakes.txt", "placed B 10 0\n")
    expect_list(0, "Stakes to revisit: 1 of 1\n\n{b_is_off}")
    scene()
  })
}

pub const old_copy = "known A 0 0\nshot B A north 100g 10.000\n"

test "a loop, a dispute and a shot off the grid each give their cause in the list" with scenarios {
  with_empty_disk(() => {
    lines = [
      "known A 0 0",
      "shot B C north 0g 1",
      "shot C B north 0g 1",
      "known D 1 1",
      "known D 1 2",
      "shot E A north 0g 100000000",
      "shot F E north 0g 1",
    ]
    write_file("site/MON.BOOK", lines.map(line => "{line}\r\n").join(""))
    write_file("site/.tue.book", "junk\n")
    write_file("site/old/wed.book", "junk\n")
    write_file("site/stakes.txt", "placed A 0 0\nplaced C 0 0\nplaced D 1 1\nplaced F 0 0\n")
    expect_list(0, """
      Stakes to revisit: 3 of 4

      Stake  Unresolved, because
      C      the chain loops through B
      D      D has different readings in MON.BOOK
      F      F would be over 100,000 km from the grid's origin

      """)
  })
}

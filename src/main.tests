// These tests run the real main on a simulated machine.
import codec
import io
import sim
import tasks
import server/scenarios {
  CommandResult, becomes_true, check_concurrent, consistently, main_host, read_file, remove_file,
  run_command, start_command, write_file,
}

const monday = "known A 100 200\nshot B A north 100g 10\nshot C B A 100g 5\n"
const placed = "placed B 110 200\nplaced C 110 205\n"
const all_right = "Stakes to revisit: 0 of 2\n"
const no_checks = "Check  From  Book  Result\n"
const both_off = """
  Stakes to revisit: 2 of 2

  Stake  Off by  To the  Move it  New east  New north
  B       20 mm  W       20 mm E   110.020    200.000
  C       20 mm  W       20 mm E   110.020    205.000

  """

fn with_empty_disk(scene: fn()) { scenarios.run(main, autostart: false, scene) }

// Starts with Monday's book, and with its two stakes in the right places.
fn with_site(scene: fn()) {
  files: [(Str, [u8]); 2] = [("site/mon.book", monday), ("site/stakes.txt", placed)]
  scenarios.run(main, autostart: false, files: files, scene)
}

fn once(options: Str = "") -> CommandResult { run_command("site out --once {options}") }

fn expect_list(exit_code: Int, list: Str, options: Str = "") {
  result = once(options)
  expect result.stdout == list and saved_list() == list
  expect result.exit_code == exit_code
}

fn saved_list() -> Text { read_file("out/return-visit.txt") else "no list" }

fn notices(result: CommandResult) -> List<Text> {
  result.stdout.lines().filter_map(line => line.strip_prefix("  ")).map(line => copy line)
}

fn corrected(distance: Str) -> Text { monday.replace("g 10\n", "g {distance}\n") }

test "a correction lists the stakes that depend on it" with scenarios {
  with_site(() => {
    expect once().stdout == all_right
    write_file("site/mon.book", corrected("10.020"))
    result = once()
    expect result.exit_code == 0 and result.stdout == both_off
  })
}

test "small corrections add up, until the stake is placed again" with scenarios {
  with_site(() => {
    for distance in ["10.002", "10.004", "10.0054"] {
      write_file("site/mon.book", corrected(distance))
      expect once("--tolerance 5").stdout == all_right
    }

    write_file("site/mon.book", corrected("10.0055"))
    expect once("--tolerance 5").stdout.starts_with("Stakes to revisit: 2 of 2")
    write_file("site/stakes.txt", "{placed}placed B 110.006 200\npulled C\n")
    expect once().stdout == "Stakes to revisit: 0 of 1\n"
  })
}

test "only the site's own books are read" with scenarios {
  with_site(() => {
    for name in [".mon.book", "mon.book.tmp", "notebook", "old/mon.book"] {
      write_file("site/{name}", "junk\n")
    }

    write_file("site/TUE.BOOK", "known D 1 2\n")
    write_file("site/stakes.txt", "placed D 1 2\n")
    expect once().stdout == "Stakes to revisit: 0 of 1\n"
  })
}

test "the list names each file that isn't used as it stands" with scenarios {
  with_site(() => {
    write_file("site/tue.book", "known D 1 x\n")
    write_file("site/wed.book", "known E 1 2")
    write_file("site/thu.book/inside", "")
    remove_file("site/stakes.txt")
    result = once()
    expect result.exit_code == 3
    expect result.stdout == """
      Stakes to revisit: 0 of 0

      This list may be out of date:
        stakes.txt: it's missing, so no stakes are known
        thu.book: it can't be read: it's a folder
        tue.book: line 1: x isn't a coordinate in meters. No change to the file is used until that's mended
        wed.book: line 1 isn't used until it has a line break

      """
  })
}

test "a stake log whose lines end with CR alone doesn't pass for an empty one" with scenarios {
  with_site(() => {
    write_file("site/stakes.txt", "# Monday\rplaced B 0 0\r")
    result = once()
    expect result.exit_code == 3
    expect result.stdout.contains("stakes.txt: line 1: a line has to end with LF or CR LF")
  })
}

test "a wrong command line is refused" with scenarios {
  with_site(() => {
    expect once("--tolerance -1").exit_code == 2
    expect once("--misclosure -1").exit_code == 2
    expect run_command("nowhere out")
      == CommandResult { exit_code: 1, stderr: "stakewatch: \"nowhere\": no such file or folder\n" }
  })
}

// What points.txt or checks.txt should be, if it has that table and the list is as it's now saved.
fn under_notices(table: Str, subject: Str = "coordinates") -> Text {
  lines = saved_list().lines().filter(line => {
    line.starts_with("  ") and not line.starts_with("  stakes.txt: ")
  })

  if lines.is_empty() { return table }
  "These {subject} may be out of date:\n{lines.join("\n")}\n\n{table}"
}

test "the lists are saved, and the site's files are left alone" with scenarios {
  with_site(() => {
    out = each("out", "site", "site/out")
    expect run_command("site {out} --once").exit_code == 0
    expect read_file("{out}/return-visit.txt") == all_right
    expect read_file("{out}/points.txt") == """
      Point     East    North
      A      100.000  200.000
      B      110.000  200.000
      C      110.000  205.000

      """
    expect read_file("{out}/checks.txt") == no_checks
    expect read_file("site/mon.book") == monday and read_file("site/stakes.txt") == placed
  })
}

test "a book that's cut off, damaged or missing keeps its points in a later run" with scenarios {
  with_site(() => {
    write_file("site/mon.book", corrected("10.020"))
    _ = once()
    points = read_file("out/points.txt") else panic("it was saved")
    contents: Str? = each(none, "", "known A 0 0\nshot B A north 100g 1", "known A 0 0\nend 3\n")
    if contents is some(text) {
      write_file("site/mon.book", text)
    } else {
      remove_file("site/mon.book")
    }

    expect once().exit_code == 3 and read_file("out/points.txt") == under_notices(points)
    expect saved_list().contains("\n  mon.book: ")
    expect saved_list().ends_with(both_off.trim_prefix("Stakes to revisit: 2 of 2\n"))
  })
}

test "a stake log that's cut off or missing keeps its stakes in a later run" with scenarios {
  with_site(() => {
    _ = once()
    write_file("site/mon.book", corrected("10.020"))
    if each(false, true) {
      remove_file("site/stakes.txt")
    } else {
      write_file("site/stakes.txt", placed[..33])
    }

    expect once().exit_code == 3 and saved_list().contains("\n  stakes.txt: ")
    expect saved_list().ends_with(both_off.trim_prefix("Stakes to revisit: 2 of 2\n"))
  })
}

test "a stake log that's cut off below an inserted pull keeps the stake" with scenarios {
  with_site(() => {
    write_file("site/stakes.txt", "placed B 110 200\nplaced B 110.5 200\n")
    expect once().stdout.contains("\nB      500 mm")

    // The pull between the two was entered later, and the last line hasn't arrived.
    write_file("site/stakes.txt", "placed B 110 200\npulled B\n")
    result = once()
    expect result.exit_code == 3 and result.stdout.contains("\nB      500 mm")

    write_file("site/stakes.txt", "placed B 110 200\npulled B\nplaced B 110.5 200\n")
    expect once().exit_code == 0 and saved_list().contains("\nB      500 mm")
  })
}

test "closing a shortened book withdraws its points, as the notice says" with scenarios {
  with_site(() => {
    _ = once()
    shortened = "known A 100 200\nshot C B A 100g 5\n"
    write_file("site/mon.book", shortened)
    expect once().stdout.contains(
      "mon.book: it has lost an entry for B, so it may be half-synced. If it's complete, add the last line `end 2`"
    )
    write_file("site/mon.book", "{shortened}end 2\n")
    expect once().exit_code == 0 and saved_list() == """
      Stakes to revisit: 2 of 2

      Stake  Unresolved, because
      B      B is in no field book
      C      B is in no field book

      """
  })
}

test "a notice gives no count for `end` while the last line is unfinished" with scenarios {
  with_site(() => {
    _ = once()
    write_file("site/mon.book", corrected("10.020").trim_end())
    expect notices(once()) == [
      "mon.book: line 3 isn't used until it has a line break",
      "mon.book: it has lost an entry for C, so it may be half-synced",
    ]
  })
}

test "a renamed book's old name is reported as missing while the new one is held" with scenarios {
  with_site(() => {
    write_file("site/tue.book", "known D 0 0\n")
    _ = once()
    remove_file("site/mon.book")
    write_file("site/day1.book", "{monday}known D 1 1\n")
    expect once().stdout.contains("\n  mon.book: it's missing, so its last version is used")
  })
}

test "a damaged memory is reported, and isn't overwritten" with scenarios {
  with_site(() => {
    write_file("out/accepted.dat", "junk")
    result = once()
    expect result.exit_code == 1 and result.stderr.contains("is damaged")
    expect read_file("out/accepted.dat") == "junk"
  })
}

// This is accepted.dat as it was saved before there were checks. B's distance is 10.020, and the
// stake log has a pulled stake too.
const saved_before_checks = """
  828c2ba2eba4023f749bea4142c1796482eb496f721c00d0ed902e1c00cc829c194143c1796482eb496f721c00c2f3ba
  2f1c00cc829c194141c1796482eb496f721b00ca9a3b1b00ca9a3b4141c020ed62486d6f6e2e626f6f6ba30217323f74
  c1c43e82eb496f721c00d0ed902e1c00e87648174141c1b24a847909d13ac4824ce9e01c00113d550241411c0031cce2
  014142c1b24a847909d13ac4824ce941411c00f2052a0141421c0031cce2014143
  """

test "an OUT from before there were checks opens with all that it remembers" with scenarios {
  with_site(() => {
    saved = codec.from_hex(saved_before_checks.replace("\n", "")) else panic("it's hex")
    write_file("out/accepted.dat", saved)
    remove_file("site/mon.book")
    write_file("site/stakes.txt", "")
    expect once().exit_code == 3
    expect saved_list().ends_with(both_off.trim_prefix("Stakes to revisit: 2 of 2\n"))
  })
}

test "two runs at once act as if one ran after the other" with scenarios {
  with_site(() => check_concurrent("site out --once", "site out --once", busy: [
    "another stakewatch",
  ]))
}

test "a book that's rewritten during a run is used whole or held, whenever that happens"
    with scenarios {
  set_time_limit(120s)
  with_site(() => {
    var seen = List<Text>(), operation = 1
    while seen.last() != "old" {
      write_file("site/mon.book", monday)
      expect once().stdout == all_right
      (result, _) = sim.pause_at_file_operation(
        operation,
        1m,
        () => once(),
        _ => write_file("site/mon.book", corrected("10.020")),
      )
      seen.push(
        if result.stdout == both_off {
          "new"
        } else if result.stdout == all_right {
          "old"
        } else {
          result.stdout
        }
      )
      operation += 1
    }

    seen.dedup()
    notice = "mon.book: its corrections wait until the program that's writing it closes it"
    expect seen == ["new", "{all_right}\nThis list may be out of date:\n  {notice}\n", "old"]
  })
}

test "whatever fails, the list is whole, and a point that was shown isn't forgotten"
    with scenarios {
  with_site(() => {
    _ = once()
    write_file("site/mon.book", "{corrected("10.020")}known D 1 2\n")
    simulate(() => { _ = once() })
    scenarios.power_loss()
    expect saved_list() == all_right
      or saved_list() == both_off
      or saved_list().contains("can't be read")
    was_shown = scenarios.holds(read_file("out/points.txt"), "\nD ")

    write_file("site/mon.book", "")
    expect once().exit_code == 3
    expect scenarios.holds(read_file("out/points.txt"), "\nC ")
    if was_shown { expect scenarios.holds(read_file("out/points.txt"), "\nD ") }
  })
}

test "the log tells appended readings from corrections, even across runs" with scenarios {
  with_site(() => {
    _ = once()
    write_file("site/mon.book", "{corrected("10.020")}known D 1 2\n")
    expect once().stderr
      == "mon.book: 1 appended (D), 1 corrected (B)\npoints: 1 resolved (D), 2 moved (B C)\n"
    expect once().stderr == ""
  })
}

fn start_watching() -> scenarios.HostProcess {
  process = start_command("site out")
  expect becomes_true(1s, () => saved_list() == all_right)
  process
}

test "the watcher follows the books and the stake log, until it's told to stop" with scenarios {
  with_site(() => {
    process = start_watching()
    write_file("site/mon.book", corrected("10.020"))
    expect becomes_true(1s, () => saved_list() == both_off)
    write_file("site/stakes.txt", "{placed}placed B 110.02 200\nplaced C 110.02 205\n")
    expect becomes_true(1s, () => saved_list() == all_right)

    process.signal(:term)
    expect process.wait_for_exit(1s) == 143
    expect process.stderr() == """
      mon.book: 3 appended (A B C)
      points: 3 resolved (A B C)
      stake log: grown, now 2 entries
      stakes to revisit: 0
      mon.book: 1 corrected (B)
      points: 2 moved (B C)
      stakes to revisit: 2
      stake log: grown, now 4 entries
      stakes to revisit: 0

      """
  })
}

test "a book that arrives a few bytes at a time never withdraws a point" with scenarios {
  with_site(() => {
    _ = start_watching()
    points = read_file("out/points.txt") else panic("it was saved")
    contents = corrected("10.020")
    for size in 0..contents.size by 6 {
      write_file("site/mon.book", contents[..size])
      expect consistently(500ms, () => read_file("out/points.txt") == under_notices(points))
      expect saved_list().contains("may be half-synced")
    }

    write_file("site/mon.book", contents)
    expect becomes_true(1s, () => saved_list() == both_off)
  })
}

test "a sync that never pauses doesn't starve the list" with scenarios {
  with_site(() => {
    _ = start_watching()
    for _ in 0..30 {
      write_file("site/mon.book", corrected("10.020"))
      _ = tasks.sleep(100ms)
    }

    expect saved_list() == both_off
  })
}

test "a change that the system doesn't report is found by polling" with scenarios {
  with_site(() => {
    can_watch = each(true, false)
    if not can_watch { main_host().edit_disk((edit disk) => disk.max_watches = 0) }
    process = start_watching()
    main_host().edit_disk((edit disk) => disk.files["site/mon.book"] = corrected("10.020").bytes)
    expect becomes_true(if can_watch { 31s } else { 3s }, () => saved_list() == both_off)
    expect process.stderr().contains("polling") == not can_watch
  })
}

test "the watcher reports a full disk once, and catches up when there's room" with scenarios {
  with_site(() => {
    process = start_watching()
    write_file("site/mon.book", corrected("10.020"))
    scenarios.set_disk_fault(:full)
    expect consistently(10s, () => saved_list() == all_right)
    expect process.stderr().count("can't be saved") == 1
    scenarios.set_disk_fault(:ok)
    expect becomes_true(3s, () => saved_list() == both_off)
  })
}

test "a second watcher refuses to start" with scenarios {
  with_site(() => {
    _ = start_watching()
    expect run_command("site out")
      == CommandResult { exit_code: 1, stderr: "stakewatch: another stakewatch is using out\n" }
  })
}

test "whenever OUT is replaced, the watcher leaves the new folder alone, and stops" with scenarios {
  set_time_limit(120s)
  with_site(() => {
    process = start_watching()
    _ = tasks.sleep(1s)
    theirs = ["out/accepted.dat", "out/return-visit.txt", "out/points.txt", "out/checks.txt"]
    write_file("site/mon.book", corrected("10.020"))

    operation = each(1..=100)
    (_, replaced) = sim.pause_at_file_operation(
      operation,
      1m,
      () => tasks.sleep(1s),
      _ => {
        io.rename("out", "old-out")
        for path in theirs { write_file(path, "another run's") }
      },
    )

    if operation == 100 { expect replaced is none }  // So no operation was left out.
    if replaced is none { return }
    _ = tasks.sleep(1m)
    expect theirs.all(path => read_file(path) == "another run's")
    expect process.wait_for_exit(1s) == 1
  })
}

const day_shots: List<Text> = [
  "shot P1 BM1 north 100g 25.000\n",
  "shot P2 BM1 north 0g 10.000\n",
  "shot P3 BM1 north 200g 5.000\n",
]

// Each day's book repeats the benchmark, and has one shot from it.
fn day_book(day: Int, east: Str) -> Text { "known BM1 {east} 6300000.000\n{day_shots[day - 1]}" }

// The list once the stakes of the first two days are west of their points, by these millimeters.
fn both_west(first: Int, second: Int, held: Str = "") -> Text {
  section = if held.is_empty() { "" } else { "This list may be out of date:\n{held}\n" }
  """
    Stakes to revisit: 2 of 2

    {section}Stake  Off by  To the  Move it    New east    New north
    P1      {first} mm  W       {first} mm E  345025.0{first}  6300000.000
    P2      {second} mm  W       {second} mm E  345000.0{second}  6300010.000

    """
}

fn conflict_notice(book: Str, point: Str, rivals: Str, entry_count: Int) -> Text {
  "  {book}: it would leave {point} unresolved ({point} has different readings in {rivals}), "
    + "so it may be half-synced. If it's complete, add the last line `end {entry_count}`\n"
}

test "a repeated benchmark is corrected once every copy is, while other books are held"
    with scenarios {
  with_empty_disk(() => {
    write_file("site/01-04.book", day_book(1, "345000.000"))
    write_file("site/01-05.book", day_book(2, "345000.000"))
    write_file("site/stakes.txt", two_stakes)
    expect_list(0, all_right)

    write_file("site/01-04.book", day_book(1, "345000.050"))
    write_file("site/01-05.book", day_book(2, "345000.050"))
    write_file("site/01-06.book", "shot P1 BM1 north 100g 25.002\n")
    held = conflict_notice("01-06.book", "P1", "01-04.book and 01-06.book", 1)
    expect_list(3, both_west(50, 50, held))

    write_file("site/01-04.book", day_book(1, "345000.070"))
    stale = conflict_notice("01-04.book", "BM1", "01-04.book and 01-05.book", 2)
    expect_list(3, both_west(50, 50, stale + held))

    write_file("site/01-05.book", day_book(2, "345000.070"))
    write_file("site/01-04b.book", "shot P2 BM1 north 0g 10.003\n")
    rival = conflict_notice("01-04b.book", "P2", "01-04b.book and 01-05.book", 1)
    expect_list(3, both_west(70, 70, rival + held))
  })
}

test "numbers with many decimals are read, in a book and in the stake log" with scenarios {
  with_site(() => {
    write_file(
      "site/mon.book",
      """
        known BM1 345000.000000000001 6300000
        shot A BM1 north 45.22583333d 100
        shot B BM1 north 50,25092593g 100
        shot C BM1 north 45-13-59.999 100
        shot D BM1 north 100g 25.000000000001

        """,
    )
    write_file(
      "site/stakes.txt",
      """
        placed A 345070.989 6300070.431
        placed B 345070.989 6300070.431
        placed C 345070.989 6300070.431
        placed D 345025.003999999999 6300000.000

        """,
    )
    result = once()
    expect result.exit_code == 0
    expect result.stdout == """
      Stakes to revisit: 2 of 4

      Stake  Off by  To the  Move it           New east    New north
      C       13 mm  NW      9 mm E, 9 mm S  345070.998  6300070.422
      D        4 mm  E       4 mm W          345025.000  6300000.000

      """
  })
}

test "an angle with many decimals that's over a full turn is a bad line" with scenarios {
  with_site(() => {
    remove_file("site/mon.book")
    write_file("site/a.book", "known BM1 0 0\nshot A BM1 north 400.12345678g 10\n")
    write_file("site/stakes.txt", "placed BM1 0 0\n")
    result = once()
    expect result.exit_code == 3
    expect result.stdout == """
      Stakes to revisit: 1 of 1

      This list may be out of date:
        a.book: line 2: 400.12345678g isn't an angle such as 50.25g, 45.225d or 45-13-30. No change to the file is used until that's mended

      Stake  Unresolved, because
      BM1    BM1 is in no field book

      """
  })
}

const bm1 = "known BM1 345000.050 6300000.000\n"
const p1 = "shot P1 BM1 north 100g 25.010\n"
const p2 = "shot P2 BM1 north 0g 10.000\n"
const two_stakes = "placed P1 345025.000 6300000.000\nplaced P2 345000.000 6300010.000\n"

fn waits(book: Str, awaited: Str) -> Text {
  "  {book}: it would leave a point without a position, so it waits for {awaited}\n"
}

test "a closed book that would lose a point waits while another is cut off" with scenarios {
  with_empty_disk(() => {
    write_file("site/a.book", "{day_book(1, "345000.000")}end 2\n")
    write_file("site/b.book", "{day_book(2, "345000.000")}end 2\n")
    write_file("site/stakes.txt", two_stakes)
    expect_list(0, all_right)

    // The benchmark is corrected in both books.
    write_file("site/a.book", "{day_book(1, "345000.050")}end 2\n")
    write_file("site/b.book", "{bm1}shot P2 BM1 no")
    cut_off = once()
    expect cut_off.exit_code == 3
    expect cut_off.stdout == """
      Stakes to revisit: 0 of 2

      This list may be out of date:
        a.book: it would leave a point without a position, so it waits for b.book
        b.book: line 2 isn't used until it has a line break
        b.book: it has lost an entry for P2, so it may be half-synced

      """
    write_file("site/b.book", "{bm1}{p2}end 2\n")
    expect_list(0, both_west(50, 50))

    // P1 moves from one book to the other.
    write_file("site/a.book", "{bm1}end 1\n")
    write_file("site/b.book", "{bm1}{p2}shot P1 BM1 nor")
    unfinished = "  b.book: line 3 isn't used until it has a line break\n"
    expect_list(3, both_west(50, 50, waits("a.book", "b.book") + unfinished))

    // A safe correction doesn't wait.
    write_file("site/a.book", "{bm1}{p1}end 2\n")
    expect_list(3, both_west(60, 50, unfinished))

    // Nor do two books that are safe together.
    write_file("site/a.book", "{bm1}end 1\n")
    write_file("site/b.book", "{bm1}{p2}{p1}end 3\n")
    write_file("site/c.book", "shot P3 BM1 north 200 5.000\n")
    bad_line = "  c.book: line 1: 200 isn't an angle such as 50.25g, 45.225d or 45-13-30. "
      + "No change to the file is used until that's mended\n"
    expect_list(3, both_west(60, 50, bad_line))

    write_file("site/b.book", "{bm1}{p2}end 2\n")
    expect_list(3, both_west(60, 50, waits("b.book", "c.book") + bad_line))

    // Nothing waits for the stake log, or for a book that's only held for what it would do.
    write_file("site/c.book", "shot P2 BM1 north 0g 10.004\n")
    write_file("site/stakes.txt", "{two_stakes}pulled P")
    held = conflict_notice("c.book", "P2", "b.book and c.book", 1)
    last = once()
    expect last.exit_code == 3
    expect last.stdout == """
      Stakes to revisit: 2 of 2

      This list may be out of date:
      {held}  stakes.txt: line 3 isn't used until it has a line break

      Stake  Off by  To the  Move it    New east    New north
      P2      50 mm  W       50 mm E  345000.050  6300010.000

      Stake  Unresolved, because
      P1     P1 is in no field book

      """
  })
}

test "points.txt says that a book isn't used as it stands, until it is" with scenarios {
  with_empty_disk(() => {
    write_file("site/a.book", "{bm1}{p1}end 2\n")
    write_file("site/b.book", "{bm1}{p2}shot P1 BM1 nor")
    write_file("site/stakes.txt", "{two_stakes}pulled P")
    points = """
      Point        East        North
      BM1    345000.050  6300000.000
      P1     345025.060  6300000.000
      P2     345000.050  6300010.000

      """
    expect once().exit_code == 3
    expect read_file("out/points.txt") == """
      These coordinates may be out of date:
        b.book: line 3 isn't used until it has a line break

      {points}
      """

    // The stake log still has its notice.
    write_file("site/b.book", "{bm1}{p2}")
    expect once().exit_code == 3 and read_file("out/points.txt") == points
  })
}

test "points.txt and checks.txt begin with all the list's notices about books or the folder"
    with scenarios {
  with_site(() => {
    _ = start_watching()
    table = read_file("out/points.txt") else panic("it was saved")
    if each(false, true) { write_file("site/stakes.txt", "junk\n") }
    match each(0..7) {
      0 => write_file("site/mon.book", "{corrected("10.300")}junk\n")
      1 => write_file("site/mon.book", monday.trim_end())
      2 => remove_file("site/mon.book")
      3 => write_file("site/tue.book", "known A 0 0\n")
      4 => write_file("site/tue\nstakes.txt: .book/inside", "")
      5 => io.rename("site", "old")
      else => {
        write_file("site/mon.book", "end 0\n")
        write_file("site/z.book", "junk\n")
      }
    }

    _ = tasks.sleep(31s)
    expect under_notices(table) != table and read_file("out/points.txt") == under_notices(table)
    expect read_file("out/checks.txt") == under_notices(no_checks, "checks")
  })
}

test "a check that doesn't pass is listed, and exits with 4 unless there's a notice"
    with scenarios {
  with_site(() => {
    write_file("site/tue.book", "check D E north 0g 10.011\nknown D 0 10\nknown E 0 0\n")
    expect_list(4, """
      {all_right}
      Checks to look into: 1 of 1

      Check  From  Book      Result
      D      E     tue.book  fails: 11 mm N

      """)
    expect_list(0, "{all_right}\nChecks to look into: 0 of 1\n", "--misclosure 11")
    write_file("site/wed.book", "junk\n")
    expect once().exit_code == 3
  })
}

const mistyped = """
  known BM1 345000.000 6300000.000
  known BM2 345000.000 6300200.000
  known BM3 345150.000 6300080.000
  shot T1 BM1 BM2 100g 81.000
  shot T2 T1 BM1 100g 80.000
  shot C1 T2 T1 200g 12.000
  shot C2 T1 BM1 200g 5.000
  shot D1 BM1 BM2 200g 10.000
  check BM3 T2 T1 300g 69.904

  """

test "a closing check shows a typo, and the stakes that rest on it, until it's corrected"
    with scenarios {
  with_empty_disk(() => {
    write_file("site/mon.book", mistyped)
    write_file(
      "site/stakes.txt",
      """
        placed C2 345086.000 6300000.000
        placed C1 345081.000 6300092.000
        placed D1 345000.000 6299990.000

        """,
    )
    expect_list(4, """
      Stakes to revisit: 0 of 3

      Checks to look into: 1 of 1

      Check  From  Book      Result
      BM3    T2    mon.book  fails: 904 mm E

      Stake  In doubt, because of
      C1     the check of BM3 from T2
      C2     the check of BM3 from T2

      """)
    expect read_file("out/points.txt") == """
      Point        East        North
      BM1    345000.000  6300000.000
      BM2    345000.000  6300200.000
      BM3    345150.000  6300080.000
      C1     345081.000  6300092.000  in doubt: the check of BM3 from T2
      C2     345086.000  6300000.000  in doubt: the check of BM3 from T2
      D1     345000.000  6299990.000
      T1     345081.000  6300000.000  in doubt: the check of BM3 from T2
      T2     345081.000  6300080.000  in doubt: the check of BM3 from T2

      """

    mended = mistyped.replace("81.000", "80.100")
    write_file("site/mon.book", mended.cut_text("check").0)
    expect_list(3, """
      Stakes to revisit: 0 of 3

      This list may be out of date:
        mon.book: it has lost a check of BM3, so it may be half-synced. If it's complete, add the last line `end 8`

      Checks to look into: 1 of 1

      Check  From  Book      Result
      BM3    T2    mon.book  fails: 904 mm E

      Stake  In doubt, because of
      C1     the check of BM3 from T2
      C2     the check of BM3 from T2

      """)

    write_file("site/mon.book", "{mended}end 9\n")
    expect_list(0, """
      Stakes to revisit: 2 of 3

      Stake  Off by  To the  Move it     New east    New north
      C1     900 mm  E       900 mm W  345080.100  6300092.000
      C2     900 mm  E       900 mm W  345085.100  6300000.000

      Checks to look into: 0 of 1

      """)
  })
}

const fan = """
  known K 0 0
  shot T K north 100g 50
  shot P T K 100g 20
  shot Q T K 300g 20
  shot R T P 100g 7
  shot S P T 200g 5

  """

test "each stake in the ground has the first check that puts it in doubt" with scenarios {
  with_empty_disk(() => {
    check_p = "check P T K 100g 20.011\n"
    write_file("site/a.book", fan)
    write_file("site/b.book", "check Q P T 0g 40.0104\n{check_p}")
    write_file(
      "site/stakes.txt",
      "placed T 50 0\nplaced P 50 20\nplaced Q 50 -20\nplaced R 57.003 0\nplaced S 50 25\npulled S\n",
    )
    expect_list(4, """
      Stakes to revisit: 1 of 4

      Stake  Off by  To the  Move it  New east  New north
      R        3 mm  E       3 mm W     57.000      0.000

      Checks to look into: 1 of 2

      Check  From  Book    Result
      P      T     b.book  fails: 11 mm N

      Stake  In doubt, because of
      P      the check of P from T
      R      the check of P from T

      """)

    write_file("site/a.book", fan + check_p)
    expect_list(
      4,
      """
        Stakes to revisit: 0 of 4

        Checks to look into: 3 of 3

        Check  From  Book    Result
        P      T     a.book  fails: 11 mm N
        Q      P     b.book  fails: 10 mm S
        P      T     b.book  fails: 11 mm N

        Stake  In doubt, because of
        P      the check of P from T
        Q      the check of Q from P
        R      the check of P from T
        T      the check of Q from P

        """,
      "--misclosure 9 --tolerance 20",
    )
  })
}

const three_known = """
  known K1 0 0
  known K2 0 100
  known K3 100 0
  shot A K1 K2 100g 10
  shot B K3 north 0g 10
  shot U K1 GONE 0g 5

  """

const five_checks = """
  check X U north 0g 1
  check B U north 0g 1
  check B K3 K3 0g 10
  check K2 K1 north 0g 99,970
  check A K1 K2 90d 10

  """

test "unresolved checks are listed, and a closed book waits for one that has lost a check"
    with scenarios {
  with_empty_disk(() => {
    write_file("site/a.book", three_known)
    write_file("site/b.book", five_checks)
    write_file("site/stakes.txt", "placed A 10 0\nplaced B 100 10\nplaced U 0 5\n")
    expect_list(4, """
      Stakes to revisit: 1 of 3

      Stake  Unresolved, because
      U      GONE is in no field book

      Checks to look into: 4 of 5

      Check  From  Book    Result
      X      U     b.book  unresolved: X is in no field book
      B      U     b.book  unresolved: GONE is in no field book
      B      K3    b.book  unresolved: the station of B is within 1 mm of its backsight
      K2     K1    b.book  fails: 30 mm S

      Stake  In doubt, because of
      A      the check of K2 from K1

      """)

    write_file("site/a.book", three_known.replace("shot B K3 north 0g 10\n", "") + "end 5\n")
    write_file("site/b.book", five_checks.replace("check K2 K1 north 0g 99,970", "known K2 0 100"))
    expect_list(3, """
      Stakes to revisit: 1 of 3

      This list may be out of date:
        a.book: it would leave a point without a position, so it waits for b.book
        b.book: it has lost a check of K2, so it may be half-synced. If it's complete, add the last line `end 5`

      Stake  Unresolved, because
      U      GONE is in no field book

      Checks to look into: 4 of 5

      Check  From  Book    Result
      X      U     b.book  unresolved: X is in no field book
      B      U     b.book  unresolved: GONE is in no field book
      B      K3    b.book  unresolved: the station of B is within 1 mm of its backsight
      K2     K1    b.book  fails: 30 mm S

      Stake  In doubt, because of
      A      the check of K2 from K1

      """)

    write_file("site/b.book", "check B K3 north 0g 10\nend 1\n")
    expect_list(4, """
      Stakes to revisit: 2 of 3

      Stake  Unresolved, because
      B      B is in no field book
      U      GONE is in no field book

      Checks to look into: 1 of 1

      Check  From  Book    Result
      B      K3    b.book  unresolved: B is in no field book

      """)
  })
}

test "a missing book keeps its check in later runs, until another book repeats it" with scenarios {
  with_site(() => {
    check = "check C A north 0g 1\n"
    write_file("site/tue.book", check)
    expect once().exit_code == 4
    table = read_file("out/checks.txt") else panic("it was saved")

    remove_file("site/tue.book")
    for unusable in ["", check.trim_end(), "{check}junk\n", "{check}known A 0 0\n"] {
      write_file("site/wed.book", unusable)
      expect once().exit_code == 3 and saved_list().contains("tue.book: it's missing")
      expect read_file("out/checks.txt") == under_notices(table, "checks")
    }

    write_file("site/wed.book", check)
    expect once().exit_code == 4 and read_file("out/checks.txt") == table.replace("tue", "wed")
  })
}

const traverse = """
  known BM1 345000.000 6300000.000
  shot P1 BM1 north 100g 25.000
  shot P2 P1 BM1 100g 10.000
  shot T1 P1 north 100g 20.000
  shot P3 T1 north 0g 10.000

  """

test "the export follows the list, in SITE or on a stick" with scenarios {
  with_empty_disk(() => {
    write_file("site/mon.book", traverse)
    write_file(
      "site/stakes.txt",
      "placed P2 345025.000 6300010.000\nplaced P3 345045.000 6300010.000\n",
    )
    write_file("site/restake.csv", "OLD,1.000,2.000\n")
    expect_list(0, all_right, "--export site/restake.csv")
    expect read_file("site/restake.csv") == ""

    mended = traverse
      .replace("25.000", "25.009")
      .replace("100g 10.000", "100g 10.012")
      .replace(" 0g 10.000", " 0g 10.030")
    write_file("site/mon.book", mended)
    expect_list(
      0,
      """
        Stakes to revisit: 2 of 2

        Stake  Off by  To the  Move it            New east    New north
        P3      31 mm  S       9 mm E, 30 mm N  345045.009  6300010.030
        P2      15 mm  SW      9 mm E, 12 mm N  345025.009  6300010.012

        """,
      "--export site/restake.csv",
    )
    expect read_file("site/restake.csv") == "P3,345045.009,6300010.030\nP2,345025.009,6300010.012\n"

    write_file("stick/day1.txt", "")
    write_file("site/mon.book", mended.trim_suffix("30\n"))
    expect_list(
      3,
      """
        Stakes to revisit: 1 of 2

        This list may be out of date:
          mon.book: line 5 isn't used until it has a line break
          mon.book: it has lost an entry for P3, so it may be half-synced

        Stake  Off by  To the  Move it            New east    New north
        P3      31 mm  S       9 mm E, 30 mm N  345045.009  6300010.030

        """,
      "--tolerance 15 --export stick/day2.txt",
    )
    expect read_file("stick/day2.txt") == "P3,345045.009,6300010.030\n"
  })
}

test "an export in a new OUT has no stake that's unresolved, or only in doubt" with scenarios {
  with_empty_disk(() => {
    write_file(
      "site/mon.book",
      """
        known BM1 0 0
        shot A,1 BM1 north 300g 10.020
        shot B A,1 north 0g 5
        check A,1 BM1 north 300g 10.000

        """,
    )
    write_file(
      "site/stakes.txt",
      "placed A,1 -10.000 0.000\nplaced B -10.020 5.000\nplaced X 1 1\n",
    )
    expect_list(
      4,
      """
        Stakes to revisit: 2 of 3

        Stake  Off by  To the  Move it  New east  New north
        A,1     20 mm  E       20 mm W   -10.020      0.000

        Stake  Unresolved, because
        X      X is in no field book

        Checks to look into: 1 of 1

        Check  From  Book      Result
        A,1    BM1   mon.book  fails: 20 mm E

        Stake  In doubt, because of
        A,1    the check of A,1 from BM1
        B      the check of A,1 from BM1

        """,
      "--export out/restake.csv",
    )
    expect read_file("out/restake.csv") == "\"A,1\",-10.020,0.000\n"

    expect once("--export unplugged/restake.csv").exit_code == 1
    no_file = once("--export")
    expect no_file.exit_code == 2 and no_file.stdout == "" and no_file.stderr.contains("--export")
  })
}

const both_exported = "B,110.020,200.000\nC,110.020,205.000\n"

test "if the export can't be saved, the lists still are, and --once prints none" with scenarios {
  with_site(() => {
    _ = once()
    write_file("site/mon.book", corrected("10.020"))
    expect once("--export unplugged/restake.csv") == CommandResult {
      exit_code: 1,
      stderr: """
        mon.book: 1 corrected (B)
        points: 2 moved (B C)
        stakewatch: the export unplugged/restake.csv can't be saved: no such file or folder

        """,
    }

    expect saved_list() == both_off
  })
}

fn own_files() -> List<List<u8>?> {
  out = ["accepted.dat", "return-visit.txt", "points.txt", "checks.txt"].map(name => "out/{name}")
  (out + ["site/mon.book", "site/new.book", "site/stakes.txt"]).map(
    path => scenarios.read_file_bytes(path)
  )
}

test "an export changes no book, stake log or list, whatever it's called" with scenarios {
  with_site(() => {
    write_file("site/mon.book", corrected("10.020"))
    _ = once()
    before = own_files()
    file = each(
      "site/mon.book",
      "site/new.book",
      "out/../site/stakes.txt",
      "out/accepted.dat",
      "out/return-visit.txt",
      "out/points.txt",
      "out/checks.txt",
    )
    result = once("--export {file}")
    expect result.exit_code == 1 and result.stdout == "" and result.stderr.contains(file)
    expect own_files() == before
    expect_list(0, both_off)
  })
}

test "the watcher reports an unplugged stick once, keeps up the lists, and tries again"
    with scenarios {
  with_site(() => {
    process = start_command("site out --export stick/restake.csv")
    expect becomes_true(1s, () => saved_list() == all_right)
    write_file("site/mon.book", corrected("10.020"))
    expect becomes_true(1s, () => saved_list() == both_off)
    _ = tasks.sleep(10s)
    expect process.stderr() == """
      mon.book: 3 appended (A B C)
      points: 3 resolved (A B C)
      stake log: grown, now 2 entries
      stakes to revisit: 0
      the export stick/restake.csv can't be saved: no such file or folder
      mon.book: 1 corrected (B)
      points: 2 moved (B C)
      stakes to revisit: 2

      """

    io.make_folders("stick")
    expect becomes_true(3s, () => read_file("stick/restake.csv") == both_exported)
    write_file("site/mon.book", monday)
    expect becomes_true(1s, () => read_file("stick/restake.csv") == "")
  })
}

test "whatever fails, the export is whole, and never ahead of the list" with scenarios {
  with_site(() => {
    _ = once("--export site/restake.csv")
    write_file("site/mon.book", corrected("10.020"))
    simulate(() => { _ = once("--export site/restake.csv") })
    scenarios.power_loss()
    exported = read_file("site/restake.csv")
    expect exported == "" or (exported == both_exported and saved_list().contains("110.020"))

    expect_list(0, both_off, "--export site/restake.csv")
    scenarios.power_loss()
    expect read_file("site/restake.csv") == both_exported
  })
}

test "whenever SITE is moved away, an export with a book's name leaves the book alone"
    with scenarios {
  set_time_limit(120s)
  with_site(() => {
    _ = once()
    operation = each(1..=100)
    (result, moved) = sim.pause_at_file_operation(
      operation,
      1m,
      () => once("--export site/mon.book"),
      _ => io.rename("site", "old"),
    )

    if operation == 100 { expect moved is none }  // So no operation was left out.
    expect result.exit_code == 1
    expect read_file(if moved is none { "site/mon.book" } else { "old/mon.book" }) == monday
  })
}

const b_is_off = """
  Stake  Off by  To the  Move it  New east  New north
  B       20 mm  W       20 mm E    10.020      0.000

  """

// Runs the scene once B has been listed as 20 mm off.
fn with_b_off(scene: fn()) {
  with_empty_disk(() => {
    write_file("site/mon.book", "known A 0 0\n# second setup\nshot B A north 100g 10.020\n")
    write_file("site/stakes.txt", "placed B 10 0\n")
    expect_list(0, "Stakes to revisit: 1 of 1\n\n{b_is_off}")
    scene()
  })
}

const old_copy = "known A 0 0\nshot B A north 100g 10.000\n"

test "an old copy only takes over from a missing book once that's saved as `end 0`" with scenarios {
  with_b_off(() => {
    remove_file("site/mon.book")
    write_file("site/mon (conflicted copy).book", old_copy)
    expect_list(3, """
      Stakes to revisit: 1 of 1

      This list may be out of date:
        mon (conflicted copy).book: it would leave B unresolved (B has different readings in mon (conflicted copy).book and mon.book), so it may be half-synced. If it's complete, add the last line `end 2`
        mon.book: it's missing, so its last version is used. To withdraw that, save it as just `end 0`

      {b_is_off}
      """)

    write_file("site/mon.book", "end 0\n")
    expect_list(0, "Stakes to revisit: 0 of 1\n")
  })
}

test "a disputed point stays unresolved while one of its books is missing" with scenarios {
  with_b_off(() => {
    write_file("site/tue.book", "{old_copy}end 2\n")
    disputed = "\nB      B has different readings in mon.book and tue.book\n"
    expect once().stdout.ends_with(disputed)

    remove_file(each("site/mon.book", "site/tue.book"))
    expect once().exit_code == 3 and saved_list().ends_with(disputed)
  })
}

fn copy_notice(name: Str) -> Text {
  "{name}: it may be a copy of the stake log, and isn't used. "
    + "Add what stakes.txt lacks, and move it away"
}

test "a copy of the stake log is reported and isn't used, and the export can't pass for one"
    with scenarios {
  with_b_off(() => {
    name = "stakes (conflicted copy).txt"
    write_file("site/mon.book", "end 0\n")
    write_file("site/mon (conflicted copy).book", old_copy)
    write_file("site/{name}", "placed B 10 0\nplaced A 0.300 0\n")
    list = "Stakes to revisit: 0 of 1\n\nThis list may be out of date:\n  {copy_notice(name)}\n"
    expect_list(3, list)

    result = once("--export site/Stakes-off.TXT")
    expect result.exit_code == 1 and result.stdout == "" and saved_list() == list
    expect result.stderr.contains("Stakes-off.TXT") and read_file("site/Stakes-off.TXT") is none
  })
}

test "each other file that's named like the stake log is reported at once, and changes nothing else"
    with scenarios {
  set_time_limit(120s)
  with_site(() => {
    (start, starts_right) =
      each(("stakes", true), ("STAKES", true), ("stake", false), (".stakes", false))
    (end, ends_right) = each((".txt", true), (".Txt", true), (".txt~", false), (".txt/a", false))
    name = start + each("", " (1).sync-conflict") + end
    if name.cut('/').0 == "stakes.txt" { return }  // That name is taken.

    _ = start_watching()
    tables = [read_file("out/points.txt"), read_file("out/checks.txt")]
    write_file("site/{name}", "placed A 0 0\npulled B\n")
    _ = tasks.sleep(1s)
    section = "\nThis list may be out of date:\n  {copy_notice(name)}\n"
    expect saved_list() == all_right + if starts_right and ends_right { section } else { "" }
    expect [read_file("out/points.txt"), read_file("out/checks.txt")] == tables

    // Nothing waits for it, and its notice goes when it does.
    write_file("site/mon.book", "end 0\n")
    expect becomes_true(1s, () => saved_list().starts_with("Stakes to revisit: 2 of 2\n"))
    remove_file("site/{name}")
    expect becomes_true(1s, () => not saved_list().contains("out of date"))
  })
}

test "a book that's cut off inside a comment isn't advised to close" with scenarios {
  with_b_off(() => {
    write_file("site/mon.book", "known A 0 0\n# second se")
    expect_list(3, """
      Stakes to revisit: 1 of 1

      This list may be out of date:
        mon.book: line 2 isn't used until it has a line break
        mon.book: it has lost an entry for B, so it may be half-synced

      {b_is_off}
      """)
  })
}

test "a notice names the book that wasn't corrected, or the one with a wrong shot" with scenarios {
  with_empty_disk(() => {
    write_file("site/a.book", day_book(1, "345000.000"))
    write_file("site/b.book", day_book(2, "345000.000"))
    write_file("site/c.book", day_book(3, "345000.000"))
    write_file("site/stakes.txt", "placed P1 345025.000 6300000.000\n")
    expect_list(0, "Stakes to revisit: 0 of 1\n")

    top = "Stakes to revisit: 0 of 1\n\nThis list may be out of date:\n"
    write_file("site/a.book", day_book(1, "345000.050"))
    write_file("site/b.book", day_book(2, "345000.050"))
    forgotten = conflict_notice("a.book", "BM1", "a.book and c.book", 2)
      + conflict_notice("b.book", "BM1", "a.book and c.book", 2)
    expect_list(3, top + forgotten)

    write_file("site/b.book", "{day_book(2, "345000.050")}shot P1 BM1 north 100g 25.002\n")
    write_file("site/c.book", day_book(3, "345000.050"))
    wrong_shot = conflict_notice("a.book", "P1", "a.book and b.book", 2)
      + conflict_notice("b.book", "P1", "a.book and b.book", 3)
      + waits("c.book", "the other held books")
    expect_list(3, top + wrong_shot)
  })
}

test "a loop, a dispute and a shot off the grid each give their cause in the list" with scenarios {
  with_empty_disk(() => {
    lines = [
      "known A 0 0",
      "shot B C north 0g 1",
      "shot C B north 0g 1",
      "known D 1 1",
      "known D 1 2",
      "shot E A north 0g 100000000",
      "shot F E north 0g 1",
    ]
    write_file("site/MON.BOOK", lines.map(line => "{line}\r\n").join(""))
    write_file("site/.tue.book", "junk\n")
    write_file("site/old/wed.book", "junk\n")
    write_file("site/stakes.txt", "placed A 0 0\nplaced C 0 0\nplaced D 1 1\nplaced F 0 0\n")
    expect_list(0, """
      Stakes to revisit: 3 of 4

      Stake  Unresolved, because
      C      the chain loops through B
      D      D has different readings in MON.BOOK
      F      F would be over 100,000 km from the grid's origin

      """)
  })
}

test "a corrected and pulled stake waits for `end`, and a closed book for a folder" with scenarios {
  with_empty_disk(() => {
    book = "known A 0 0\nshot B A north 100g 10.005\nshot C A north 0g 10.006\n"
    write_file("site/mon.book", book)
    write_file("site/stakes.txt", "placed B 10 0\nplaced C 0 10\n")
    c_is_off = """
      Stake  Off by  To the  Move it  New east  New north
      C        6 mm  S       6 mm N      0.000     10.006

      """
    expect_list(0, "Stakes to revisit: 1 of 2\n\n{c_is_off}", "--tolerance 5")

    log = "placed B 10 0\nplaced C 0 10.001\npulled C\n"
    write_file("site/stakes.txt", log)
    expect_list(
      3,
      """
        Stakes to revisit: 1 of 2

        This list may be out of date:
          stakes.txt: it both corrects C and leaves it pulled, so it may be half-synced. If it's complete, add the last line `end 3`

        {c_is_off}
        """,
      "--tolerance 5",
    )

    remove_file("site/mon.book")
    write_file("site/monday.book", book)
    write_file("site/stakes.txt", "{log}end 3\n")
    b_is_short = """
      Stake  Off by  To the  Move it  New east  New north
      B        5 mm  W       5 mm E     10.005      0.000

      """
    expect_list(0, "Stakes to revisit: 1 of 1\n\n{b_is_short}")

    write_file("site/monday.book", "known A 0 0\nshot C A north 0g 10.006\nend 2\n")
    write_file("site/old.book/notes.txt", "x\n")
    expect_list(3, """
      Stakes to revisit: 1 of 1

      This list may be out of date:
        monday.book: it would leave a point without a position, so it waits for old.book
        old.book: it can't be read: it's a folder

      {b_is_short}
      """)
  })
}

test "a held book with an unfinished line isn't told to wait for other books" with scenarios {
  with_empty_disk(() => {
    book = "known A 0 0\nshot B A north 100g 10\nshot C A north 0g 10\n"
    write_file("site/a.book", book)
    write_file("site/stakes.txt", "placed B 10 0\nplaced C 0 10\n")
    expect_list(0, all_right)

    write_file("site/a.book", "known A 0.007 0\nend 1\n")
    write_file("site/backup.book", book)
    write_file("site/tue.book", "shot B A north 100g 10\n")
    rows = """
      Stake  Off by  To the  Move it  New east  New north
      B        7 mm  W       7 mm E     10.007      0.000

      Stake  Unresolved, because
      C      C is in no field book

      """
    expect_list(3, """
      Stakes to revisit: 2 of 2

      This list may be out of date:
      {conflict_notice("backup.book", "A", "a.book and backup.book", 3)}
      {rows}
      """)

    write_file("site/backup.book", "end 0\n")
    write_file("site/tue.book", "shot B X north 100g 10\nshot C A no")
    expect_list(3, """
      Stakes to revisit: 2 of 2

      This list may be out of date:
        tue.book: line 2 isn't used until it has a line break
        tue.book: it would leave B unresolved (X is in no field book), so it may be half-synced

      {rows}
      """)
  })
}

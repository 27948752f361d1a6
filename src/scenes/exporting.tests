// The file that --export saves for the instrument.
import io
import sim
import tasks
import server/scenarios { CommandResult, becomes_true, read_file, start_command, write_file }
import ../main {
  all_right, both_off, corrected, expect_list, monday, once, saved_list, with_empty_disk, with_site,
}

const traverse = """
  known BM1 345000.000 6300000.000
  shot P1 BM1 north 100g 25.000
  shot P2 P1 BM1 100g 10.000
  shot T1 P1 north 100g 20.000
  shot P3 T1 north 0g 10.000

  """

test "the export follows the list, in SITE or on a stick" with scenarios {
  with_empty_disk(() => {
    write_file("site/mon.book", traverse)
    write_file(
      "site/stakes.txt",
      "placed P2 345025.000 6300010.000\nplaced P3 345045.000 6300010.000\n",
    )
    write_file("site/restake.csv", "OLD,1.000,2.000\n")
    expect_list(0, all_right, "--export site/restake.csv")
    expect read_file("site/restake.csv") == ""

    mended = traverse
      .replace("25.000", "25.009")
      .replace("100g 10.000", "100g 10.012")
      .replace(" 0g 10.000", " 0g 10.030")
    write_file("site/mon.book", mended)
    expect_list(
      0,
      """
        Stakes to revisit: 2 of 2

        Stake  Off by  To the  Move it            New east    New north
        P3      31 mm  S       9 mm E, 30 mm N  345045.009  6300010.030
        P2      15 mm  SW      9 mm E, 12 mm N  345025.009  6300010.012

        """,
      "--export site/restake.csv",
    )
    expect read_file("site/restake.csv") == "P3,345045.009,6300010.030\nP2,345025.009,6300010.012\n"

    write_file("stick/day1.txt", "")
    write_file("site/mon.book", mended.trim_suffix("30\n"))
    expect_list(
      3,
      """
        Stakes to revisit: 1 of 2

        This list may be out of date:
          mon.book: line 5 isn't used until it has a line break
          mon.book: it has lost an entry for P3, so it may be half-synced

        Stake  Off by  To the  Move it            New east    New north
        P3      31 mm  S       9 mm E, 30 mm N  345045.009  6300010.030

        """,
      "--tolerance 15 --export stick/day2.txt",
    )
    expect read_file("stick/day2.txt") == "P3,345045.009,6300010.030\n"
  })
}

test "an export in a new OUT has no stake that's unresolved, or only in doubt" with scenarios {
  with_empty_disk(() => {
    write_file(
      "site/mon.book",
      """
        known BM1 0 0
        shot A,1 BM1 north 300g 10.020
        shot B A,1 north 0g 5
        check A,1 BM1 north 300g 10.000

        """,
    )
    write_file(
      "site/stakes.txt",
      "placed A,1 -10.000 0.000\nplaced B -10.020 5.000\nplaced X 1 1\n",
    )
    expect_list(
      4,
      """
        Stakes to revisit: 2 of 3

        Stake  Off by  To the  Move it  New east  New north
        A,1     20 mm  E       20 mm W   -10.020      0.000

        Stake  Unresolved, because
        X      X is in no field book

        Checks to look into: 1 of 1

        Check  From  Book      Result
        A,1    BM1   mon.book  fails: 20 mm E

        Stake  In doubt, because of
        A,1    the check of A,1 from BM1
        B      the check of A,1 from BM1

        """,
      "--export out/restake.csv",
    )
    expect read_file("out/restake.csv") == "\"A,1\",-10.020,0.000\n"

    expect once("--export unplugged/restake.csv").exit_code == 1
    no_file = once("--export")
    expect no_file.exit_code == 2 and no_file.stdout == "" and no_file.stderr.contains("--export")
  })
}

const both_exported = "B,110.020,200.000\nC,110.020,205.000\n"

test "if the export can't be saved, the lists still are, and --once prints none" with scenarios {
  with_site(() => {
    _ = once()
    write_file("site/mon.book", corrected("10.020"))
    expect once("--export unplugged/restake.csv") == CommandResult {
      exit_code: 1,
      stderr: """
        mon.book: 1 corrected (B)
        points: 2 moved (B C)
        stakewatch: the export unplugged/restake.csv can't be saved: no such file or folder

        """,
    }

    expect saved_list() == both_off
  })
}

fn own_files() -> List<List<u8>?> {
  out = ["accepted.dat", "return-visit.txt", "points.txt", "checks.txt"].map(name => "out/{name}")
  (out + ["site/mon.book", "site/new.book", "site/stakes.txt"]).map(
    path => scenarios.read_file_bytes(path)
  )
}

test "an export changes no book, stake log or list, whatever it's called" with scenarios {
  with_site(() => {
    write_file("site/mon.book", corrected("10.020"))
    _ = once()
    before = own_files()
    file = each(
      "site/mon.book",
      "site/new.book",
      "out/../site/stakes.txt",
      "out/accepted.dat",
      "out/return-visit.txt",
      "out/points.txt",
      "out/checks.txt",
    )
    result = once("--export {file}")
    expect result.exit_code == 1 and result.stdout == "" and result.stderr.contains(file)
    expect own_files() == before
    expect_list(0, both_off)
  })
}

test "the watcher reports an unplugged stick once, keeps up the lists, and tries again"
    with scenarios {
  with_site(() => {
    process = start_command("site out --export stick/restake.csv")
    expect becomes_true(1s, () => saved_list() == all_right)
    write_file("site/mon.book", corrected("10.020"))
    expect becomes_true(1s, () => saved_list() == both_off)
    _ = tasks.sleep(10s)
    expect process.stderr() == """
      mon.book: 3 appended (A B C)
      points: 3 resolved (A B C)
      stake log: grown, now 2 entries
      stakes to revisit: 0
      the export stick/restake.csv can't be saved: no such file or folder
      mon.book: 1 corrected (B)
      points: 2 moved (B C)
      stakes to revisit: 2

      """

    io.make_folders("stick")
    expect becomes_true(3s, () => read_file("stick/restake.csv") == both_exported)
    write_file("site/mon.book", monday)
    expect becomes_true(1s, () => read_file("stick/restake.csv") == "")
  })
}

test "whatever fails, the export is whole, and never ahead of the list" with scenarios {
  with_site(() => {
    _ = once("--export site/restake.csv")
    write_file("site/mon.book", corrected("10.020"))
    simulate(() => { _ = once("--export site/restake.csv") })
    scenarios.power_loss()
    exported = read_file("site/restake.csv")
    expect exported == "" or (exported == both_exported and saved_list().contains("110.020"))

    expect_list(0, both_off, "--export site/restake.csv")
    scenarios.power_loss()
    expect read_file("site/restake.csv") == both_exported
  })
}

test "whenever SITE is moved away, an export with a book's name leaves the book alone"
    with scenarios {
  set_time_limit(120s)
  with_site(() => {
    _ = once()
    operation = each(1..=100)
    (result, moved) = sim.pause_at_file_operation(
      operation,
      1m,
      () => once("--export site/mon.book"),
      _ => io.rename("site", "old"),
    )

    if operation == 100 { expect moved is none }  // So no operation was left out.
    expect result.exit_code == 1
    expect read_file(if moved is none { "site/mon.book" } else { "old/mon.book" }) == monday
  })
}

// A stake log that's half-synced, and a sync's copies of it.
import tasks
import server/scenarios { becomes_true, read_file, remove_file, write_file }
import ../main {
  all_right, both_off, corrected, expect_list, old_copy, once, placed, saved_list, start_watching,
  with_b_off, with_empty_disk, with_site,
}

test "a stake log whose lines end with CR alone doesn't pass for an empty one" with scenarios {
  with_site(() => {
    write_file("site/stakes.txt", "# Monday\rplaced B 0 0\r")
    result = once()
    expect result.exit_code == 3
    expect result.stdout.contains("stakes.txt: line 1: a line has to end with LF or CR LF")
  })
}

test "a stake log that's cut off or missing keeps its stakes in a later run" with scenarios {
  with_site(() => {
    _ = once()
    write_file("site/mon.book", corrected("10.020"))
    if each(false, true) {
      remove_file("site/stakes.txt")
    } else {
      write_file("site/stakes.txt", placed[..33])
    }

    expect once().exit_code == 3 and saved_list().contains("\n  stakes.txt: ")
    expect saved_list().ends_with(both_off.trim_prefix("Stakes to revisit: 2 of 2\n"))
  })
}

test "a stake log that's cut off below an inserted pull keeps the stake" with scenarios {
  with_site(() => {
    write_file("site/stakes.txt", "placed B 110 200\nplaced B 110.5 200\n")
    expect once().stdout.contains("\nB      500 mm")

    // The pull between the two was entered later, and the last line hasn't arrived.
    write_file("site/stakes.txt", "placed B 110 200\npulled B\n")
    result = once()
    expect result.exit_code == 3 and result.stdout.contains("\nB      500 mm")

    write_file("site/stakes.txt", "placed B 110 200\npulled B\nplaced B 110.5 200\n")
    expect once().exit_code == 0 and saved_list().contains("\nB      500 mm")
  })
}

test "a corrected and pulled stake waits for `end`, and a closed book for a folder" with scenarios {
  with_empty_disk(() => {
    book = "known A 0 0\nshot B A north 100g 10.005\nshot C A north 0g 10.006\n"
    write_file("site/mon.book", book)
    write_file("site/stakes.txt", "placed B 10 0\nplaced C 0 10\n")
    c_is_off = """
      Stake  Off by  To the  Move it  New east  New north
      C        6 mm  S       6 mm N      0.000     10.006

      """
    expect_list(0, "Stakes to revisit: 1 of 2\n\n{c_is_off}", "--tolerance 5")

    log = "placed B 10 0\nplaced C 0 10.001\npulled C\n"
    write_file("site/stakes.txt", log)
    expect_list(
      3,
      """
        Stakes to revisit: 1 of 2

        This list may be out of date:
          stakes.txt: it both corrects C and leaves it pulled, so it may be half-synced. If it's complete, add the last line `end 3`

        {c_is_off}
        """,
      "--tolerance 5",
    )

    remove_file("site/mon.book")
    write_file("site/monday.book", book)
    write_file("site/stakes.txt", "{log}end 3\n")
    b_is_short = """
      Stake  Off by  To the  Move it  New east  New north
      B        5 mm  W       5 mm E     10.005      0.000

      """
    expect_list(0, "Stakes to revisit: 1 of 1\n\n{b_is_short}")

    write_file("site/monday.book", "known A 0 0\nshot C A north 0g 10.006\nend 2\n")
    write_file("site/old.book/notes.txt", "x\n")
    expect_list(3, """
      Stakes to revisit: 1 of 1

      This list may be out of date:
        monday.book: it would leave a point without a position, so it waits for old.book
        old.book: it can't be read: it's a folder

      {b_is_short}
      """)
  })
}

fn copy_notice(name: Str) -> Text {
  "{name}: it may be a copy of the stake log, and isn't used. "
    + "Add what stakes.txt lacks, and move it away"
}

test "a copy of the stake log is reported and isn't used, and the export can't pass for one"
    with scenarios {
  with_b_off(() => {
    name = "stakes (conflicted copy).txt"
    write_file("site/mon.book", "end 0\n")
    write_file("site/mon (conflicted copy).book", old_copy)
    write_file("site/{name}", "placed B 10 0\nplaced A 0.300 0\n")
    list = "Stakes to revisit: 0 of 1\n\nThis list may be out of date:\n  {copy_notice(name)}\n"
    expect_list(3, list)

    result = once("--export site/Stakes-off.TXT")
    expect result.exit_code == 1 and result.stdout == "" and saved_list() == list
    expect result.stderr.contains("Stakes-off.TXT") and read_file("site/Stakes-off.TXT") is none
  })
}

test "each other file that's named like the stake log is reported at once, and changes nothing else"
    with scenarios {
  set_time_limit(120s)
  with_site(() => {
    (start, starts_right) =
      each(("stakes", true), ("STAKES", true), ("stake", false), (".stakes", false))
    (end, ends_right) = each((".txt", true), (".Txt", true), (".txt~", false), (".txt/a", false))
    name = start + each("", " (1).sync-conflict") + end
    if name.cut('/').0 == "stakes.txt" { return }  // That name is taken.

    _ = start_watching()
    tables = [read_file("out/points.txt"), read_file("out/checks.txt")]
    write_file("site/{name}", "placed A 0 0\npulled B\n")
    _ = tasks.sleep(1s)
    section = "\nThis list may be out of date:\n  {copy_notice(name)}\n"
    expect saved_list() == all_right + if starts_right and ends_right { section } else { "" }
    expect [read_file("out/points.txt"), read_file("out/checks.txt")] == tables

    // Nothing waits for it, and its notice goes when it does.
    write_file("site/mon.book", "end 0\n")
    expect becomes_true(1s, () => saved_list().starts_with("Stakes to revisit: 2 of 2\n"))
    remove_file("site/{name}")
    expect becomes_true(1s, () => not saved_list().contains("out of date"))
  })
}

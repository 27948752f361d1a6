// What the notices say, and which lists have them.
import io
import tasks
import server/scenarios { CommandResult, read_file, remove_file, write_file }
import ../main {
  all_right, b_is_off, bm1, conflict_notice, corrected, day_book, expect_list, monday, no_checks,
  once, p1, p2, saved_list, start_watching, two_stakes, under_notices, waits, with_b_off,
  with_empty_disk, with_site,
}

fn notices(result: CommandResult) -> List<Text> {
  result.stdout.lines().filter_map(line => line.strip_prefix("  ")).map(line => copy line)
}

test "the list names each file that isn't used as it stands" with scenarios {
  with_site(() => {
    write_file("site/tue.book", "known D 1 x\n")
    write_file("site/wed.book", "known E 1 2")
    write_file("site/thu.book/inside", "")
    remove_file("site/stakes.txt")
    result = once()
    expect result.exit_code == 3
    expect result.stdout == """
      Stakes to revisit: 0 of 0

      This list may be out of date:
        stakes.txt: it's missing, so no stakes are known
        thu.book: it can't be read: it's a folder
        tue.book: line 1: x isn't a coordinate in meters. No change to the file is used until that's mended
        wed.book: line 1 isn't used until it has a line break

      """
  })
}

test "closing a shortened book withdraws its points, as the notice says" with scenarios {
  with_site(() => {
    _ = once()
    shortened = "known A 100 200\nshot C B A 100g 5\n"
    write_file("site/mon.book", shortened)
    expect once().stdout.contains(
      "mon.book: it has lost an entry for B, so it may be half-synced. If it's complete, add the last line `end 2`"
    )
    write_file("site/mon.book", "{shortened}end 2\n")
    expect once().exit_code == 0 and saved_list() == """
      Stakes to revisit: 2 of 2

      Stake  Unresolved, because
      B      B is in no field book
      C      B is in no field book

      """
  })
}

test "a notice gives no count for `end` while the last line is unfinished" with scenarios {
  with_site(() => {
    _ = once()
    write_file("site/mon.book", corrected("10.020").trim_end())
    expect notices(once()) == [
      "mon.book: line 3 isn't used until it has a line break",
      "mon.book: it has lost an entry for C, so it may be half-synced",
    ]
  })
}

test "a book that's cut off inside a comment isn't advised to close" with scenarios {
  with_b_off(() => {
    write_file("site/mon.book", "known A 0 0\n# second se")
    expect_list(3, """
      Stakes to revisit: 1 of 1

      This list may be out of date:
        mon.book: line 2 isn't used until it has a line break
        mon.book: it has lost an entry for B, so it may be half-synced

      {b_is_off}
      """)
  })
}

test "a held book with an unfinished line isn't told to wait for other books" with scenarios {
  with_empty_disk(() => {
    book = "known A 0 0\nshot B A north 100g 10\nshot C A north 0g 10\n"
    write_file("site/a.book", book)
    write_file("site/stakes.txt", "placed B 10 0\nplaced C 0 10\n")
    expect_list(0, all_right)

    write_file("site/a.book", "known A 0.007 0\nend 1\n")
    write_file("site/backup.book", book)
    write_file("site/tue.book", "shot B A north 100g 10\n")
    rows = """
      Stake  Off by  To the  Move it  New east  New north
      B        7 mm  W       7 mm E     10.007      0.000

      Stake  Unresolved, because
      C      C is in no field book

      """
    expect_list(3, """
      Stakes to revisit: 2 of 2

      This list may be out of date:
      {conflict_notice("backup.book", "A", "a.book and backup.book", 3)}
      {rows}
      """)

    write_file("site/backup.book", "end 0\n")
    write_file("site/tue.book", "shot B X north 100g 10\nshot C A no")
    expect_list(3, """
      Stakes to revisit: 2 of 2

      This list may be out of date:
        tue.book: line 2 isn't used until it has a line break
        tue.book: it would leave B unresolved (X is in no field book), so it may be half-synced

      {rows}
      """)
  })
}

test "a notice names the book that wasn't corrected, or the one with a wrong shot" with scenarios {
  with_empty_disk(() => {
    write_file("site/a.book", day_book(1, "345000.000"))
    write_file("site/b.book", day_book(2, "345000.000"))
    write_file("site/c.book", day_book(3, "345000.000"))
    write_file("site/stakes.txt", "placed P1 345025.000 6300000.000\n")
    expect_list(0, "Stakes to revisit: 0 of 1\n")

    top = "Stakes to revisit: 0 of 1\n\nThis list may be out of date:\n"
    write_file("site/a.book", day_book(1, "345000.050"))
    write_file("site/b.book", day_book(2, "345000.050"))
    forgotten = conflict_notice("a.book", "BM1", "a.book and c.book", 2)
      + conflict_notice("b.book", "BM1", "a.book and c.book", 2)
    expect_list(3, top + forgotten)

    write_file("site/b.book", "{day_book(2, "345000.050")}shot P1 BM1 north 100g 25.002\n")
    write_file("site/c.book", day_book(3, "345000.050"))
    wrong_shot = conflict_notice("a.book", "P1", "a.book and b.book", 2)
      + conflict_notice("b.book", "P1", "a.book and b.book", 3)
      + waits("c.book", "the other held books")
    expect_list(3, top + wrong_shot)
  })
}

test "points.txt says that a book isn't used as it stands, until it is" with scenarios {
  with_empty_disk(() => {
    write_file("site/a.book", "{bm1}{p1}end 2\n")
    write_file("site/b.book", "{bm1}{p2}shot P1 BM1 nor")
    write_file("site/stakes.txt", "{two_stakes}pulled P")
    points = """
      Point        East        North
      BM1    345000.050  6300000.000
      P1     345025.060  6300000.000
      P2     345000.050  6300010.000

      """
    expect once().exit_code == 3
    expect read_file("out/points.txt") == """
      These coordinates may be out of date:
        b.book: line 3 isn't used until it has a line break

      {points}
      """

    // The stake log still has its notice.
    write_file("site/b.book", "{bm1}{p2}")
    expect once().exit_code == 3 and read_file("out/points.txt") == points
  })
}

test "points.txt and checks.txt begin with all the list's notices about books or the folder"
    with scenarios {
  with_site(() => {
    _ = start_watching()
    table = read_file("out/points.txt") else panic("it was saved")
    if each(false, true) { write_file("site/stakes.txt", "junk\n") }
    match each(0..7) {
      0 => write_file("site/mon.book", "{corrected("10.300")}junk\n")
      1 => write_file("site/mon.book", monday.trim_end())
      2 => remove_file("site/mon.book")
      3 => write_file("site/tue.book", "known A 0 0\n")
      4 => write_file("site/tue\nstakes.txt: .book/inside", "")
      5 => io.rename("site", "old")
      else => {
        write_file("site/mon.book", "end 0\n")
        write_file("site/z.book", "junk\n")
      }
    }

    _ = tasks.sleep(31s)
    expect under_notices(table) != table and read_file("out/points.txt") == under_notices(table)
    expect read_file("out/checks.txt") == under_notices(no_checks, "checks")
  })
}

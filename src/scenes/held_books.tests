// When a book that's half-synced, missing or unsafe is held, and when it's taken.
import server/scenarios { read_file, remove_file, write_file }
import ../main {
  all_right, b_is_off, bm1, both_off, both_west, conflict_notice, corrected, day_book, expect_list,
  monday, old_copy, once, p1, p2, saved_list, two_stakes, under_notices, waits, with_b_off,
  with_empty_disk, with_site,
}

test "a book that's cut off, damaged or missing keeps its points in a later run" with scenarios {
  with_site(() => {
    write_file("site/mon.book", corrected("10.020"))
    _ = once()
    points = read_file("out/points.txt") else panic("it was saved")
    contents: Str? = each(none, "", "known A 0 0\nshot B A north 100g 1", "known A 0 0\nend 3\n")
    if contents is some(text) {
      write_file("site/mon.book", text)
    } else {
      remove_file("site/mon.book")
    }

    expect once().exit_code == 3 and read_file("out/points.txt") == under_notices(points)
    expect saved_list().contains("\n  mon.book: ")
    expect saved_list().ends_with(both_off.trim_prefix("Stakes to revisit: 2 of 2\n"))
  })
}

test "a repeated benchmark is corrected once every copy is, while other books are held"
    with scenarios {
  with_empty_disk(() => {
    write_file("site/01-04.book", day_book(1, "345000.000"))
    write_file("site/01-05.book", day_book(2, "345000.000"))
    write_file("site/stakes.txt", two_stakes)
    expect_list(0, all_right)

    write_file("site/01-04.book", day_book(1, "345000.050"))
    write_file("site/01-05.book", day_book(2, "345000.050"))
    write_file("site/01-06.book", "shot P1 BM1 north 100g 25.002\n")
    held = conflict_notice("01-06.book", "P1", "01-04.book and 01-06.book", 1)
    expect_list(3, both_west(50, 50, held))

    write_file("site/01-04.book", day_book(1, "345000.070"))
    stale = conflict_notice("01-04.book", "BM1", "01-04.book and 01-05.book", 2)
    expect_list(3, both_west(50, 50, stale + held))

    write_file("site/01-05.book", day_book(2, "345000.070"))
    write_file("site/01-04b.book", "shot P2 BM1 north 0g 10.003\n")
    rival = conflict_notice("01-04b.book", "P2", "01-04b.book and 01-05.book", 1)
    expect_list(3, both_west(70, 70, rival + held))
  })
}

test "a closed book that would lose a point waits while another is cut off" with scenarios {
  with_empty_disk(() => {
    write_file("site/a.book", "{day_book(1, "345000.000")}end 2\n")
    write_file("site/b.book", "{day_book(2, "345000.000")}end 2\n")
    write_file("site/stakes.txt", two_stakes)
    expect_list(0, all_right)

    // The benchmark is corrected in both books.
    write_file("site/a.book", "{day_book(1, "345000.050")}end 2\n")
    write_file("site/b.book", "{bm1}shot P2 BM1 no")
    cut_off = once()
    expect cut_off.exit_code == 3
    expect cut_off.stdout == """
      Stakes to revisit: 0 of 2

      This list may be out of date:
        a.book: it would leave a point without a position, so it waits for b.book
        b.book: line 2 isn't used until it has a line break
        b.book: it has lost an entry for P2, so it may be half-synced

      """
    write_file("site/b.book", "{bm1}{p2}end 2\n")
    expect_list(0, both_west(50, 50))

    // P1 moves from one book to the other.
    write_file("site/a.book", "{bm1}end 1\n")
    write_file("site/b.book", "{bm1}{p2}shot P1 BM1 nor")
    unfinished = "  b.book: line 3 isn't used until it has a line break\n"
    expect_list(3, both_west(50, 50, waits("a.book", "b.book") + unfinished))

    // A safe correction doesn't wait.
    write_file("site/a.book", "{bm1}{p1}end 2\n")
    expect_list(3, both_west(60, 50, unfinished))

    // Nor do two books that are safe together.
    write_file("site/a.book", "{bm1}end 1\n")
    write_file("site/b.book", "{bm1}{p2}{p1}end 3\n")
    write_file("site/c.book", "shot P3 BM1 north 200 5.000\n")
    bad_line = "  c.book: line 1: 200 isn't an angle such as 50.25g, 45.225d or 45-13-30. "
      + "No change to the file is used until that's mended\n"
    expect_list(3, both_west(60, 50, bad_line))

    write_file("site/b.book", "{bm1}{p2}end 2\n")
    expect_list(3, both_west(60, 50, waits("b.book", "c.book") + bad_line))

    // Nothing waits for the stake log, or for a book that's only held for what it would do.
    write_file("site/c.book", "shot P2 BM1 north 0g 10.004\n")
    write_file("site/stakes.txt", "{two_stakes}pulled P")
    held = conflict_notice("c.book", "P2", "b.book and c.book", 1)
    last = once()
    expect last.exit_code == 3
    expect last.stdout == """
      Stakes to revisit: 2 of 2

      This list may be out of date:
      {held}  stakes.txt: line 3 isn't used until it has a line break

      Stake  Off by  To the  Move it    New east    New north
      P2      50 mm  W       50 mm E  345000.050  6300010.000

      Stake  Unresolved, because
      P1     P1 is in no field book

      """
  })
}

test "a renamed book's old name is reported as missing while the new one is held" with scenarios {
  with_site(() => {
    write_file("site/tue.book", "known D 0 0\n")
    _ = once()
    remove_file("site/mon.book")
    write_file("site/day1.book", "{monday}known D 1 1\n")
    expect once().stdout.contains("\n  mon.book: it's missing, so its last version is used")
  })
}

test "an old copy only takes over from a missing book once that's saved as `end 0`" with scenarios {
  with_b_off(() => {
    remove_file("site/mon.book")
    write_file("site/mon (conflicted copy).book", old_copy)
    expect_list(3, """
      Stakes to revisit: 1 of 1

      This list may be out of date:
        mon (conflicted copy).book: it would leave B unresolved (B has different readings in mon (conflicted copy).book and mon.book), so it may be half-synced. If it's complete, add the last line `end 2`
        mon.book: it's missing, so its last version is used. To withdraw that, save it as just `end 0`

      {b_is_off}
      """)

    write_file("site/mon.book", "end 0\n")
    expect_list(0, "Stakes to revisit: 0 of 1\n")
  })
}

test "a disputed point stays unresolved while one of its books is missing" with scenarios {
  with_b_off(() => {
    write_file("site/tue.book", "{old_copy}end 2\n")
    disputed = "\nB      B has different readings in mon.book and tue.book\n"
    expect once().stdout.ends_with(disputed)

    remove_file(each("site/mon.book", "site/tue.book"))
    expect once().exit_code == 3 and saved_list().ends_with(disputed)
  })
}

test "a missing book keeps its check in later runs, until another book repeats it" with scenarios {
  with_site(() => {
    check = "check C A north 0g 1\n"
    write_file("site/tue.book", check)
    expect once().exit_code == 4
    table = read_file("out/checks.txt") else panic("it was saved")

    remove_file("site/tue.book")
    for unusable in ["", check.trim_end(), "{check}junk\n", "{check}known A 0 0\n"] {
      write_file("site/wed.book", unusable)
      expect once().exit_code == 3 and saved_list().contains("tue.book: it's missing")
      expect read_file("out/checks.txt") == under_notices(table, "checks")
    }

    write_file("site/wed.book", check)
    expect once().exit_code == 4 and read_file("out/checks.txt") == table.replace("tue", "wed")
  })
}

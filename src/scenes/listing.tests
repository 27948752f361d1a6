// How the books are read, and which stakes are listed.
import server/scenarios { remove_file, write_file }
import ../main {
  all_right, both_off, corrected, expect_list, once, placed, with_empty_disk, with_site,
}

test "a correction lists the stakes that depend on it" with scenarios {
  with_site(() => {
    expect once().stdout == all_right
    write_file("site/mon.book", corrected("10.020"))
    result = once()
    expect result.exit_code == 0 and result.stdout == both_off
  })
}

test "small corrections add up, until the stake is placed again" with scenarios {
  with_site(() => {
    for distance in ["10.002", "10.004", "10.0054"] {
      write_file("site/mon.book", corrected(distance))
      expect once("--tolerance 5").stdout == all_right
    }

    write_file("site/mon.book", corrected("10.0055"))
    expect once("--tolerance 5").stdout.starts_with("Stakes to revisit: 2 of 2")
    write_file("site/stakes.txt", "{placed}placed B 110.006 200\npulled C\n")
    expect once().stdout == "Stakes to revisit: 0 of 1\n"
  })
}

test "only the site's own books are read" with scenarios {
  with_site(() => {
    for name in [".mon.book", "mon.book.tmp", "notebook", "old/mon.book"] {
      write_file("site/{name}", "junk\n")
    }

    write_file("site/TUE.BOOK", "known D 1 2\n")
    write_file("site/stakes.txt", "placed D 1 2\n")
    expect once().stdout == "Stakes to revisit: 0 of 1\n"
  })
}

test "a loop, a dispute and a shot off the grid each give their cause in the list" with scenarios {
  with_empty_disk(() => {
    lines = [
      "known A 0 0",
      "shot B C north 0g 1",
      "shot C B north 0g 1",
      "known D 1 1",
      "known D 1 2",
      "shot E A north 0g 100000000",
      "shot F E north 0g 1",
    ]
    write_file("site/MON.BOOK", lines.map(line => "{line}\r\n").join(""))
    write_file("site/.tue.book", "junk\n")
    write_file("site/old/wed.book", "junk\n")
    write_file("site/stakes.txt", "placed A 0 0\nplaced C 0 0\nplaced D 1 1\nplaced F 0 0\n")
    expect_list(0, """
      Stakes to revisit: 3 of 4

      Stake  Unresolved, because
      C      the chain loops through B
      D      D has different readings in MON.BOOK
      F      F would be over 100,000 km from the grid's origin

      """)
  })
}

test "numbers with many decimals are read, in a book and in the stake log" with scenarios {
  with_site(() => {
    write_file(
      "site/mon.book",
      """
        known BM1 345000.000000000001 6300000
        shot A BM1 north 45.22583333d 100
        shot B BM1 north 50,25092593g 100
        shot C BM1 north 45-13-59.999 100
        shot D BM1 north 100g 25.000000000001

        """,
    )
    write_file(
      "site/stakes.txt",
      """
        placed A 345070.989 6300070.431
        placed B 345070.989 6300070.431
        placed C 345070.989 6300070.431
        placed D 345025.003999999999 6300000.000

        """,
    )
    result = once()
    expect result.exit_code == 0
    expect result.stdout == """
      Stakes to revisit: 2 of 4

      Stake  Off by  To the  Move it           New east    New north
      C       13 mm  NW      9 mm E, 9 mm S  345070.998  6300070.422
      D        4 mm  E       4 mm W          345025.000  6300000.000

      """
  })
}

test "an angle with many decimals that's over a full turn is a bad line" with scenarios {
  with_site(() => {
    remove_file("site/mon.book")
    write_file("site/a.book", "known BM1 0 0\nshot A BM1 north 400.12345678g 10\n")
    write_file("site/stakes.txt", "placed BM1 0 0\n")
    result = once()
    expect result.exit_code == 3
    expect result.stdout == """
      Stakes to revisit: 1 of 1

      This list may be out of date:
        a.book: line 2: 400.12345678g isn't an angle such as 50.25g, 45.225d or 45-13-30. No change to the file is used until that's mended

      Stake  Unresolved, because
      BM1    BM1 is in no field book

      """
  })
}

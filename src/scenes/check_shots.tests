// How checks, and the stakes that they put in doubt, are listed.
import server/scenarios { read_file, write_file }
import ../main { all_right, expect_list, once, with_empty_disk, with_site }

test "a check that doesn't pass is listed, and exits with 4 unless there's a notice"
    with scenarios {
  with_site(() => {
    write_file("site/tue.book", "check D E north 0g 10.011\nknown D 0 10\nknown E 0 0\n")
    expect_list(4, """
      {all_right}
      Checks to look into: 1 of 1

      Check  From  Book      Result
      D      E     tue.book  fails: 11 mm N

      """)
    expect_list(0, "{all_right}\nChecks to look into: 0 of 1\n", "--misclosure 11")
    write_file("site/wed.book", "junk\n")
    expect once().exit_code == 3
  })
}

const mistyped = """
  known BM1 345000.000 6300000.000
  known BM2 345000.000 6300200.000
  known BM3 345150.000 6300080.000
  shot T1 BM1 BM2 100g 81.000
  shot T2 T1 BM1 100g 80.000
  shot C1 T2 T1 200g 12.000
  shot C2 T1 BM1 200g 5.000
  shot D1 BM1 BM2 200g 10.000
  check BM3 T2 T1 300g 69.904

  """

test "a closing check shows a typo, and the stakes that rest on it, until it's corrected"
    with scenarios {
  with_empty_disk(() => {
    write_file("site/mon.book", mistyped)
    write_file(
      "site/stakes.txt",
      """
        placed C2 345086.000 6300000.000
        placed C1 345081.000 6300092.000
        placed D1 345000.000 6299990.000

        """,
    )
    expect_list(4, """
      Stakes to revisit: 0 of 3

      Checks to look into: 1 of 1

      Check  From  Book      Result
      BM3    T2    mon.book  fails: 904 mm E

      Stake  In doubt, because of
      C1     the check of BM3 from T2
      C2     the check of BM3 from T2

      """)
    expect read_file("out/points.txt") == """
      Point        East        North
      BM1    345000.000  6300000.000
      BM2    345000.000  6300200.000
      BM3    345150.000  6300080.000
      C1     345081.000  6300092.000  in doubt: the check of BM3 from T2
      C2     345086.000  6300000.000  in doubt: the check of BM3 from T2
      D1     345000.000  6299990.000
      T1     345081.000  6300000.000  in doubt: the check of BM3 from T2
      T2     345081.000  6300080.000  in doubt: the check of BM3 from T2

      """

    mended = mistyped.replace("81.000", "80.100")
    write_file("site/mon.book", mended.cut_text("check").0)
    expect_list(3, """
      Stakes to revisit: 0 of 3

      This list may be out of date:
        mon.book: it has lost a check of BM3, so it may be half-synced. If it's complete, add the last line `end 8`

      Checks to look into: 1 of 1

      Check  From  Book      Result
      BM3    T2    mon.book  fails: 904 mm E

      Stake  In doubt, because of
      C1     the check of BM3 from T2
      C2     the check of BM3 from T2

      """)

    write_file("site/mon.book", "{mended}end 9\n")
    expect_list(0, """
      Stakes to revisit: 2 of 3

      Stake  Off by  To the  Move it     New east    New north
      C1     900 mm  E       900 mm W  345080.100  6300092.000
      C2     900 mm  E       900 mm W  345085.100  6300000.000

      Checks to look into: 0 of 1

      """)
  })
}

const fan = """
  known K 0 0
  shot T K north 100g 50
  shot P T K 100g 20
  shot Q T K 300g 20
  shot R T P 100g 7
  shot S P T 200g 5

  """

test "each stake in the ground has the first check that puts it in doubt" with scenarios {
  with_empty_disk(() => {
    check_p = "check P T K 100g 20.011\n"
    write_file("site/a.book", fan)
    write_file("site/b.book", "check Q P T 0g 40.0104\n{check_p}")
    write_file(
      "site/stakes.txt",
      "placed T 50 0\nplaced P 50 20\nplaced Q 50 -20\nplaced R 57.003 0\nplaced S 50 25\npulled S\n",
    )
    expect_list(4, """
      Stakes to revisit: 1 of 4

      Stake  Off by  To the  Move it  New east  New north
      R        3 mm  E       3 mm W     57.000      0.000

      Checks to look into: 1 of 2

      Check  From  Book    Result
      P      T     b.book  fails: 11 mm N

      Stake  In doubt, because of
      P      the check of P from T
      R      the check of P from T

      """)

    write_file("site/a.book", fan + check_p)
    expect_list(
      4,
      """
        Stakes to revisit: 0 of 4

        Checks to look into: 3 of 3

        Check  From  Book    Result
        P      T     a.book  fails: 11 mm N
        Q      P     b.book  fails: 10 mm S
        P      T     b.book  fails: 11 mm N

        Stake  In doubt, because of
        P      the check of P from T
        Q      the check of Q from P
        R      the check of P from T
        T      the check of Q from P

        """,
      "--misclosure 9 --tolerance 20",
    )
  })
}

const three_known = """
  known K1 0 0
  known K2 0 100
  known K3 100 0
  shot A K1 K2 100g 10
  shot B K3 north 0g 10
  shot U K1 GONE 0g 5

  """

const five_checks = """
  check X U north 0g 1
  check B U north 0g 1
  check B K3 K3 0g 10
  check K2 K1 north 0g 99,970
  check A K1 K2 90d 10

  """

test "unresolved checks are listed, and a closed book waits for one that has lost a check"
    with scenarios {
  with_empty_disk(() => {
    write_file("site/a.book", three_known)
    write_file("site/b.book", five_checks)
    write_file("site/stakes.txt", "placed A 10 0\nplaced B 100 10\nplaced U 0 5\n")
    expect_list(4, """
      Stakes to revisit: 1 of 3

      Stake  Unresolved, because
      U      GONE is in no field book

      Checks to look into: 4 of 5

      Check  From  Book    Result
      X      U     b.book  unresolved: X is in no field book
      B      U     b.book  unresolved: GONE is in no field book
      B      K3    b.book  unresolved: the station of B is within 1 mm of its backsight
      K2     K1    b.book  fails: 30 mm S

      Stake  In doubt, because of
      A      the check of K2 from K1

      """)

    write_file("site/a.book", three_known.replace("shot B K3 north 0g 10\n", "") + "end 5\n")
    write_file("site/b.book", five_checks.replace("check K2 K1 north 0g 99,970", "known K2 0 100"))
    expect_list(3, """
      Stakes to revisit: 1 of 3

      This list may be out of date:
        a.book: it would leave a point without a position, so it waits for b.book
        b.book: it has lost a check of K2, so it may be half-synced. If it's complete, add the last line `end 5`

      Stake  Unresolved, because
      U      GONE is in no field book

      Checks to look into: 4 of 5

      Check  From  Book    Result
      X      U     b.book  unresolved: X is in no field book
      B      U     b.book  unresolved: GONE is in no field book
      B      K3    b.book  unresolved: the station of B is within 1 mm of its backsight
      K2     K1    b.book  fails: 30 mm S

      Stake  In doubt, because of
      A      the check of K2 from K1

      """)

    write_file("site/b.book", "check B K3 north 0g 10\nend 1\n")
    expect_list(4, """
      Stakes to revisit: 2 of 3

      Stake  Unresolved, because
      B      B is in no field book
      U      GONE is in no field book

      Checks to look into: 1 of 1

      Check  From  Book    Result
      B      K3    b.book  unresolved: B is in no field book

      """)
  })
}

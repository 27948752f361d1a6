// What's kept in OUT, through failures and other runs.
import codec
import sim
import server/scenarios { check_concurrent, read_file, remove_file, run_command, write_file }
import ../main {
  all_right, both_off, corrected, monday, no_checks, once, placed, saved_list, with_site,
}

test "the lists are saved, and the site's files are left alone" with scenarios {
  with_site(() => {
    out = each("out", "site", "site/out")
    expect run_command("site {out} --once").exit_code == 0
    expect read_file("{out}/return-visit.txt") == all_right
    expect read_file("{out}/points.txt") == """
      Point     East    North
      A      100.000  200.000
      B      110.000  200.000
      C      110.000  205.000

      """
    expect read_file("{out}/checks.txt") == no_checks
    expect read_file("site/mon.book") == monday and read_file("site/stakes.txt") == placed
  })
}

test "a damaged memory is reported, and isn't overwritten" with scenarios {
  with_site(() => {
    write_file("out/accepted.dat", "junk")
    result = once()
    expect result.exit_code == 1 and result.stderr.contains("is damaged")
    expect read_file("out/accepted.dat") == "junk"
  })
}

// This is accepted.dat as it was saved before there were checks. B's distance is 10.020, and the
// stake log has a pulled stake too.
const saved_before_checks = """
  828c2ba2eba4023f749bea4142c1796482eb496f721c00d0ed902e1c00cc829c194143c1796482eb496f721c00c2f3ba
  2f1c00cc829c194141c1796482eb496f721b00ca9a3b1b00ca9a3b4141c020ed62486d6f6e2e626f6f6ba30217323f74
  c1c43e82eb496f721c00d0ed902e1c00e87648174141c1b24a847909d13ac4824ce9e01c00113d550241411c0031cce2
  014142c1b24a847909d13ac4824ce941411c00f2052a0141421c0031cce2014143
  """

test "an OUT from before there were checks opens with all that it remembers" with scenarios {
  with_site(() => {
    saved = codec.from_hex(saved_before_checks.replace("\n", "")) else panic("it's hex")
    write_file("out/accepted.dat", saved)
    remove_file("site/mon.book")
    write_file("site/stakes.txt", "")
    expect once().exit_code == 3
    expect saved_list().ends_with(both_off.trim_prefix("Stakes to revisit: 2 of 2\n"))
  })
}

test "two runs at once act as if one ran after the other" with scenarios {
  with_site(() => check_concurrent("site out --once", "site out --once", busy: [
    "another stakewatch",
  ]))
}

test "a book that's rewritten during a run is used whole or held, whenever that happens"
    with scenarios {
  set_time_limit(120s)
  with_site(() => {
    var seen = List<Text>(), operation = 1
    while seen.last() != "old" {
      write_file("site/mon.book", monday)
      expect once().stdout == all_right
      (result, _) = sim.pause_at_file_operation(
        operation,
        1m,
        () => once(),
        _ => write_file("site/mon.book", corrected("10.020")),
      )
      seen.push(
        if result.stdout == both_off {
          "new"
        } else if result.stdout == all_right {
          "old"
        } else {
          result.stdout
        }
      )
      operation += 1
    }

    seen.dedup()
    notice = "mon.book: its corrections wait until the program that's writing it closes it"
    expect seen == ["new", "{all_right}\nThis list may be out of date:\n  {notice}\n", "old"]
  })
}

test "whatever fails, the list is whole, and a point that was shown isn't forgotten"
    with scenarios {
  with_site(() => {
    _ = once()
    write_file("site/mon.book", "{corrected("10.020")}known D 1 2\n")
    simulate(() => { _ = once() })
    scenarios.power_loss()
    expect saved_list() == all_right
      or saved_list() == both_off
      or saved_list().contains("can't be read")
    was_shown = scenarios.holds(read_file("out/points.txt"), "\nD ")

    write_file("site/mon.book", "")
    expect once().exit_code == 3
    expect scenarios.holds(read_file("out/points.txt"), "\nC ")
    if was_shown { expect scenarios.holds(read_file("out/points.txt"), "\nD ") }
  })
}

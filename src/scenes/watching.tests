// The watcher that keeps running, and its log.
import io
import sim
import tasks
import server/scenarios {
  CommandResult, becomes_true, consistently, main_host, read_file, run_command, write_file,
}
import ../main {
  all_right, both_off, corrected, once, placed, saved_list, start_watching, under_notices,
  with_site,
}

test "the log tells appended readings from corrections, even across runs" with scenarios {
  with_site(() => {
    _ = once()
    write_file("site/mon.book", "{corrected("10.020")}known D 1 2\n")
    expect once().stderr
      == "mon.book: 1 appended (D), 1 corrected (B)\npoints: 1 resolved (D), 2 moved (B C)\n"
    expect once().stderr == ""
  })
}

test "the watcher follows the books and the stake log, until it's told to stop" with scenarios {
  with_site(() => {
    process = start_watching()
    write_file("site/mon.book", corrected("10.020"))
    expect becomes_true(1s, () => saved_list() == both_off)
    write_file("site/stakes.txt", "{placed}placed B 110.02 200\nplaced C 110.02 205\n")
    expect becomes_true(1s, () => saved_list() == all_right)

    process.signal(:term)
    expect process.wait_for_exit(1s) == 143
    expect process.stderr() == """
      mon.book: 3 appended (A B C)
      points: 3 resolved (A B C)
      stake log: grown, now 2 entries
      stakes to revisit: 0
      mon.book: 1 corrected (B)
      points: 2 moved (B C)
      stakes to revisit: 2
      stake log: grown, now 4 entries
      stakes to revisit: 0

      """
  })
}

test "a book that arrives a few bytes at a time never withdraws a point" with scenarios {
  with_site(() => {
    _ = start_watching()
    points = read_file("out/points.txt") else panic("it was saved")
    contents = corrected("10.020")
    for size in 0..contents.size by 6 {
      write_file("site/mon.book", contents[..size])
      expect consistently(500ms, () => read_file("out/points.txt") == under_notices(points))
      expect saved_list().contains("may be half-synced")
    }

    write_file("site/mon.book", contents)
    expect becomes_true(1s, () => saved_list() == both_off)
  })
}

test "a sync that never pauses doesn't starve the list" with scenarios {
  with_site(() => {
    _ = start_watching()
    for _ in 0..30 {
      write_file("site/mon.book", corrected("10.020"))
      _ = tasks.sleep(100ms)
    }

    expect saved_list() == both_off
  })
}

test "a change that the system doesn't report is found by polling" with scenarios {
  with_site(() => {
    can_watch = each(true, false)
    if not can_watch { main_host().edit_disk((edit disk) => disk.max_watches = 0) }
    process = start_watching()
    main_host().edit_disk((edit disk) => disk.files["site/mon.book"] = corrected("10.020").bytes)
    expect becomes_true(if can_watch { 31s } else { 3s }, () => saved_list() == both_off)
    expect process.stderr().contains("polling") == not can_watch
  })
}

test "the watcher reports a full disk once, and catches up when there's room" with scenarios {
  with_site(() => {
    process = start_watching()
    write_file("site/mon.book", corrected("10.020"))
    scenarios.set_disk_fault(:full)
    expect consistently(10s, () => saved_list() == all_right)
    expect process.stderr().count("can't be saved") == 1
    scenarios.set_disk_fault(:ok)
    expect becomes_true(3s, () => saved_list() == both_off)
  })
}

test "a second watcher refuses to start" with scenarios {
  with_site(() => {
    _ = start_watching()
    expect run_command("site out")
      == CommandResult { exit_code: 1, stderr: "stakewatch: another stakewatch is using out\n" }
  })
}

test "whenever OUT is replaced, the watcher leaves the new folder alone, and stops" with scenarios {
  set_time_limit(120s)
  with_site(() => {
    process = start_watching()
    _ = tasks.sleep(1s)
    theirs = ["out/accepted.dat", "out/return-visit.txt", "out/points.txt", "out/checks.txt"]
    write_file("site/mon.book", corrected("10.020"))

    operation = each(1..=100)
    (_, replaced) = sim.pause_at_file_operation(
      operation,
      1m,
      () => tasks.sleep(1s),
      _ => {
        io.rename("out", "old-out")
        for path in theirs { write_file(path, "another run's") }
      },
    )

    if operation == 100 { expect replaced is none }  // So no operation was left out.
    if replaced is none { return }
    _ = tasks.sleep(1m)
    expect theirs.all(path => read_file(path) == "another run's")
    expect process.wait_for_exit(1s) == 1
  })
}

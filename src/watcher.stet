// Keeps the lists up to date. A notification only says when to look. Each round reads all the files
// again, so one that's lost or repeated can't make a list wrong.
import file_watch { TreeWatch }
import io
import system
import tasks
import ./changes
import ./checks
import ./doubts
import ./exports { Export }
import ./inputs
import ./outputs { Output }
import ./reports { Notice }
import ./site { Site }
import ./snapshots { is_like_stake_log }
import ./stakes
import ./visits { Tolerance }

// A sync comes in bursts, so a round waits for a pause, but not for ever.
const quiet_time = 200ms
const max_settling_time = 2s

// Linux doesn't report a change that another machine makes to a network disk, or a new mount.
const poll_interval = 30s

// This is used instead while the folder can't be watched, or the lists or the export can't be
// saved.
const retry_interval = 2s

pub type Watcher {
  site_folder: Path,
  tolerance: Tolerance,
  misclosure: Tolerance,
  output: Output,
  export: Export?,
  state: Site,
}

pub data Outcome {
  list: Text,
  visit_count: Int,
  do_checks_pass: Bool,
  notices: List<Notice>,
  export_failure: exports.NotSaved?,
}

pub fn Watcher.start(
  site_folder: Path,
  out_folder: Path,
  tolerance: Tolerance,
  misclosure: Tolerance,
  export_file: Path?,
) -> Watcher {
  // It carries on from what the last run accepted.
  claim if succeeds {
    result.tolerance == tolerance
      and result.misclosure == misclosure
      and any Output.load(_) returned loaded { identical(result.state, loaded) }
  }

  // The export is kept apart from the folders that are in use.
  claim if succeeds {
    identical(result.export, export_file.map(file => Export { file, site_folder, out_folder }))
  }

  // This comes first, so that a mistyped name doesn't leave a new folder behind.
  _ = io.Folder.open_to_read(site_folder)

  output = Output.open(out_folder)
  export = export_file.map(file => Export { file, site_folder, out_folder })
  Watcher { site_folder, tolerance, misclosure, state: output.load(), output, export }
}

// Reads the files, and saves the lists and then any export.
pub fn Watcher.refresh(edit self) -> Outcome {
  // The list is made from the files now in use, and it's the one that's saved.
  claim if succeeds {
    standing = stakes.standing(@state.stake_log)
    found = visits.find(standing, @state.current, @tolerance)
    judged = checks.judge_all(@state.shelf, @state.current, @misclosure)
    doubted = doubts.find(judged, @state.current)
    result.list
        == reports.visit_list(found, standing.size, @state.current, result.notices).bytes
          + reports.check_section(judged, doubted, standing).bytes
      and result.do_checks_pass == (every check in judged { check.verdict is :passed(_) })
      and any Output.publish(_, saved, _, list, _) returned _ {
        identical(saved, @state) and list == result.list
      }
  }

  // So is the list of points.
  claim if succeeds {
    judged = checks.judge_all(@state.shelf, @state.current, @misclosure)
    doubted = doubts.find(judged, @state.current)
    expected = reports.point_list(@state.current, judged, doubted, about_books(result.notices))
    any Output.publish(_, _, points, _, _) returned _ { points == expected }
  }

  // No notice is dropped, and there's one if the folder can't be read.
  claim if succeeds {
    (any inputs.read_into(state, _) returned notices {
      notices == result.notices and identical(state, @state)
    }) or (inputs.read_into failed _ and not result.notices.is_empty())
  }

  // The lists of points and checks have each notice too, unless it's about the stake log or a
  // copy of it.
  claim if succeeds {
    any Output.publish(_, _, points, _, checked) returned _ {
      every notice in result.notices {
        is_like_stake_log(notice.file)
          or (points.contains(notice.text()) and checked.contains(notice.text()))
      }
    }
  }

  // The export comes after the lists, and whatever becomes of it, they're reported as saved.
  claim before Export.save(_, _) { Output.publish returned _ }
  claim if Output.publish returned _ { succeeds }

  // It's made from the same stakes as the list, and it's either saved or reported.
  claim if succeeds and @export is some(export) and result.export_failure is none {
    found = visits.find(stakes.standing(@state.stake_log), @state.current, @tolerance)
    expected = reports.export_lines(found, @state.current)
    any Export.save(saved, lines) returned _ {
      identical(saved, export) and lines == expected.bytes
    }
  }

  claim if succeeds and result.export_failure is not none { Export.save failed _ }
  claim if old @export is none { Export.save never called }

  before = copy @state
  notices = inputs.read_into(edit @state, @site_folder) catch e {
    [Notice { file: "the site's folder", problem: "it can't be read: {e.reason}" }]
  }

  for line in changes.describe(before, @state) { log(line) }

  standing = stakes.standing(@state.stake_log)
  found = visits.find(standing, @state.current, @tolerance)
  judged = checks.judge_all(@state.shelf, @state.current, @misclosure)
  doubted = doubts.find(judged, @state.current)
  list = reports.visit_list(found, standing.size, @state.current, notices)
    + reports.check_section(judged, doubted, standing)

  book_notices = about_books(notices)
  points = reports.point_list(@state.current, judged, doubted, book_notices)
  @output.publish(@state, points, list, reports.check_list(judged, book_notices))

  var export_failure: exports.NotSaved? = none
  if @export is some(export) {
    export.save(reports.export_lines(found, @state.current)) catch e { export_failure = e }
  }

  Outcome {
    list,
    visit_count: found.size,
    do_checks_pass: judged.all(check => check.passes()),
    notices,
    export_failure,
  }
}

// The stake log changes no coordinate and no check.
fn about_books(notices: [Notice]) -> List<Notice> {
  notices.filter(notice => not is_like_stake_log(notice.file))
}

// Runs until the task is canceled, or the output folder is removed or replaced.
pub fn Watcher.watch(edit self) {
  var last_status = Set<Text>()
  while not tasks.is_canceled() {
    var status = Set<Text>(), interval = poll_interval

    // The watch begins before the files are read, so that no change can fall between the two. It's
    // new in each round, so it follows a folder that has been replaced.
    var notifications: TreeWatch? = file_watch.watch_tree_filtered(
      @site_folder,
      [],
      skips,
    ) catch e {
      status.add("polling, since the folder can't be watched: {e}")
      none
    }

    {
      outcome = @refresh()
      status.extend(status_lines(outcome))
      if outcome.export_failure is some(failure) {
        interval = retry_interval
        status.add("{failure}")
      }
    } catch io.Error(e) {
      interval = retry_interval
      status.add("the lists are out of date, since they can't be saved: {e}")
    }

    // Canceling the task also makes its file calls fail, which isn't worth reporting.
    if tasks.is_canceled() { return }
    for line in status {
      if not last_status.has(line) { log(line) }
    }

    last_status = status
    if edit notifications is some(active) {
      wait_for_sync(edit active, interval)
    } else {
      _ = tasks.sleep(retry_interval)
    }
  }
}

fn status_lines(outcome: Outcome) -> List<Text> {
  outcome.notices.map(notice => notice.text()) + ["stakes to revisit: {outcome.visit_count}"]
}

fn log(line: Str) { Log.line("{system.unquoted_line(line)}") }

// The lists may be saved in the site's folder, and mustn't start another round.
fn skips(name: [u8], is_folder: Bool) -> Bool { is_folder or not inputs.is_input(name) }

fn wait_for_sync(edit notifications: TreeWatch, limit: Duration) {
  if not sees_change(edit notifications, limit) { return }
  tasks.limit_waits(max_settling_time, () => {
    while not tasks.is_canceled() and sees_change(edit notifications, quiet_time) {}
  })
}

fn sees_change(edit notifications: TreeWatch, limit: Duration) -> Bool {
  (tasks.limit_waits(limit, () => notifications.next_skipping(skips)) is not none) catch _ {
    // The watch has broken, as when its folder is removed. The next round starts another, and
    // reports it if that fails. The pause keeps a watch that always breaks from using a whole core.
    _ = tasks.sleep(quiet_time)
    false
  }
}

// stakewatch SITE OUT [--once] [--tolerance MM] [--misclosure MM] [--export FILE]
import cli
import io
import sockets
import ./exports { Export }
import ./outputs { Output }
import ./visits
import ./watcher { Watcher }

// Nothing is written but the output folder's own files, and the export.
claim never uses files except [files.read, Output.open, Output.save, Export.save]
claim never uses Output.save except [Output.publish]
claim never uses Export.save except [Watcher.refresh]

// Watches field books, and lists the stakes that were placed from coordinates that have changed.
data Options {
  site: cli.File,                     // the folder with the *.book files and stakes.txt
  out: cli.File,                      // the folder for the lists, and for what's remembered
  once: Bool,                         // update the lists, print the return visits and exit
  tolerance: visits.Tolerance = 0,    // leave out stakes that are off by no more than this
  misclosure: visits.Tolerance = 10,  // pass checks that miss by no more than this
  export: cli.File?,                  // also save the new coordinates here, for an instrument
}

Options is cli.Cli {
  site as "SITE"
  out as "OUT"
  tolerance as "--tolerance MM"
  misclosure as "--misclosure MM"
  export as "--export FILE"
}

const exit_failed = 1
const exit_out_of_date = 3
const exit_checks_to_look_into = 4

// How long a round has to finish after a signal. Saves are atomic, so cutting one off is safe.
const grace = 5s

fn run(options: Options) -> u8 {
  // With --once, it prints the list that it saved, and only exits with 0 if that has no notice and
  // every check passes. It fails if the export wasn't saved.
  claim if succeeds and options.once {
    any Watcher.refresh(_) returned outcome {
      io.printed() == outcome.list.bytes
        and outcome.export_failure is none
        and result
          == if not outcome.notices.is_empty() { 3 } else if outcome.do_checks_pass { 0 } else { 4 }
    }
  }

  var runner = Watcher.start(
    options.site.path(),
    options.out.path(),
    options.tolerance,
    options.misclosure,
    options.export?.path(),
  )
  if options.once {
    outcome = runner.refresh()
    if outcome.export_failure is some(failure) { fail failure }
    io.write_stdout(outcome.list)
    if not outcome.notices.is_empty() { return exit_out_of_date }
    return if outcome.do_checks_pass { 0 } else { exit_checks_to_look_into }
  }

  (_, received) = sockets.until_signal([:int, :term, :hup], grace, () => runner.watch())
  if received is some(signal) { Signals.exit_with_signal(signal) }
  0
}

fn main() -> u8 {
  options = cli.read<Options>("stakewatch") catch e { return cli.report(e) }
  run(options) catch e { io.report(exit_failed, "stakewatch: {e}") }
}

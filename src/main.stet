// stakewatch SITE OUT [--tolerance MM]
import cli
import io
import system
import ./changes
import ./inputs
import ./outputs { Output }
import ./reports
import ./stakes
import ./visits

// Lists the stakes that were placed from coordinates that have since changed.
data Options {
  site: cli.File,  // the folder with the *.book files and stakes.txt
  out: cli.File,  // the folder for the lists, and for what's remembered between runs
  tolerance: visits.Tolerance = 0,  // leave out stakes that are off by no more than this
}

Options is cli.Cli {
  site as "SITE"
  out as "OUT"
  tolerance as "--tolerance MM"
}

const exit_failed = 1
const exit_out_of_date = 3

fn run(options: Options) -> u8 {
  // This comes first, so that a mistyped name doesn't leave a new folder behind.
  _ = io.Folder.open_to_read(options.site.path())

  output = Output.open(options.out.path())
  before = output.load()
  var state = copy before
  notices = inputs.read_into(edit state, options.site.path())
  for line in changes.describe(before, state) { Log.line("{system.unquoted_line(line)}") }
  standing = stakes.standing(state.stake_log)
  found = visits.find(standing, state.current, options.tolerance)
  list = reports.visit_list(found, standing.size, state.current, notices)
  output.publish(state, reports.point_list(state.current), list)
  io.write_stdout(list)
  if notices.is_empty() { 0 } else { exit_out_of_date }
}

fn main() -> u8 {
  options = cli.read<Options>("stakewatch") catch e { return cli.report(e) }
  run(options) catch e { io.report(exit_failed, "stakewatch: {e}") }
}

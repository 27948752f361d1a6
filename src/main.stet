// stakewatch SITE [--tolerance MM]
import cli
import io
import ./inputs
import ./reports
import ./site { Site }
import ./stakes
import ./visits

// Lists the stakes that were placed from coordinates that have since changed.
data Options {
  site: cli.File,                   // the folder with the *.book files and stakes.txt
  tolerance: visits.Tolerance = 0,  // leave out stakes that are off by no more than this
}

Options is cli.Cli {
  site as "SITE"
  tolerance as "--tolerance MM"
}

const exit_failed = 1
const exit_out_of_date = 3

fn run(options: Options) -> u8 {
  var state = Site.new()
  notices = inputs.read_into(edit state, options.site.path())
  standing = stakes.standing(state.stake_log)
  found = visits.find(standing, state.current, options.tolerance)
  io.write_stdout(reports.visit_list(found, standing.size, state.current, notices))
  if notices.is_empty() { 0 } else { exit_out_of_date }
}

fn main() -> u8 {
  options = cli.read<Options>("stakewatch") catch e { return cli.report(e) }
  run(options) catch e { io.report(exit_failed, "stakewatch: {e}") }
}

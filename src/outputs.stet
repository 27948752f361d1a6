// The folder that the watcher writes to. It has the two lists, and the accepted version of each
// file, which is what lets a new run see that a file is half-synced.
import bytes { Bytes }
import error
import io
import ./site { Site }
import ./stakes

data Accepted { shelf: site.Shelf, stake_log: List<stakes.Entry> }
Accepted is Bytes { is_saved = true }

// The system releases the lock however the process ends, so it's never left stale.
pub type Output { folder: Path, lock: io.Lock }

pub fn Output.open(folder: Path) -> Output {
  io.make_folders(folder)
  lock = io.lock("{folder}/", 0s) catch io.Error { reason: :busy, .. } {
    fail error.other("another stakewatch is using {folder.display()}")
  }

  Output { folder, lock }
}

fn Output.accepted_path(self) -> Path { "{@folder}/accepted.dat" }

pub fn Output.load(self) -> Site {
  saved = io.read(@accepted_path()) catch io.Error { reason: :missing, .. } { return Site.new() }
  accepted = bytes.try_decode<Accepted>(saved) else fail error.other(
    "{@accepted_path().display()} is damaged. Remove it once every file has finished syncing"
  )
  Site.new(accepted.shelf, accepted.stake_log)
}

pub fn Output.publish(self, state: Site, point_list: Str, visit_list: Str) {
  // A point that has been shown is on the disk, so a crash can't make the watcher forget it.
  claim before Output.show(_, _, _) {
    Output.remember returned _ and (io.save returned _ or io.sync_parent returned _)
  }

  @remember(state)
  @show(point_list, visit_list)
}

fn Output.remember(self, state: Site) {
  save(@accepted_path(), bytes.encode(Accepted { shelf: state.shelf, stake_log: state.stake_log }))
}

fn Output.show(self, point_list: Str, visit_list: Str) {
  save("{@folder}/return-visit.txt", visit_list)
  save("{@folder}/points.txt", point_list)
}

// Leaves a file alone if it's already right, so that nobody's sync program sends it again.
fn save(path: Path, contents: [u8]) {
  existing: List<u8>? = io.read(path) catch io.Error { reason: :missing, .. } { none }
  if existing is some(same) and same == contents {
    io.sync_parent(path)  // The save that wrote it may have been stopped before it was durable.
  } else {
    io.save(path, contents)
  }
}

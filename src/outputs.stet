// The folder that the watcher writes to. It has the two lists, and the accepted version of each
// file, which is what lets a new run see that a file is half-synced.
import bytes { Bytes }
import error
import io
import ./inputs
import ./site { Site }
import ./stakes

data Accepted { shelf: site.Shelf, stake_log: List<stakes.Entry> }
Accepted is Bytes { is_saved = true }

table OutputFile | file_name: Str {
  accepted       | "accepted.dat"
  visit_list     | "return-visit.txt"
  point_list     | "points.txt"
}

// This may be the site's own folder, so none of those may be taken for a book or the stake log.
const are_apart_from_inputs = OutputFile.all.all(file => not inputs.is_input(file.file_name))
claim are_apart_from_inputs

// The system releases the lock however the process ends, so it's never left stale.
pub type Output { folder: Path, lock: io.Lock }

pub fn Output.open(folder: Path) -> Output {
  claim never uses files except [io.make_folders, io.lock]

  io.make_folders(folder)
  lock = io.lock("{folder}/", 0s) catch io.Error { reason: :busy, .. } {
    fail error.other("another stakewatch is using {folder.display()}")
  }

  Output { folder, lock }
}

// A save won't follow a link at a name that's filled in, as this is. It would if the name were
// written out here, and a link in a synced folder could then have a book overwritten.
fn Output.path(self, file: OutputFile) -> Path { "{@folder}/{file.file_name}" }

pub fn Output.load(self) -> Site {
  // It only starts afresh if nothing was saved.
  claim if succeeds {
    io.read failed io.Error { reason: :missing, .. } or any io.read(path, _) returned saved {
      path == @path(:accepted)
        and bytes.try_decode<Accepted>(saved) is some(accepted)
        and result.shelf == accepted.shelf
        and result.stake_log == accepted.stake_log
    }
  }

  saved = io.read(@path(:accepted)) catch io.Error { reason: :missing, .. } { return Site.new() }
  accepted = bytes.try_decode<Accepted>(saved) else fail error.other(
    "{@path(:accepted).display()} is damaged. Remove it once every file has finished syncing"
  )
  Site.new(accepted.shelf, accepted.stake_log)
}

pub fn Output.publish(self, state: Site, point_list: Str, visit_list: Str) {
  // A point that has been shown is on the disk, so a crash can't make the watcher forget it.
  claim before Output.show(_, _, _) {
    Output.remember returned _ and (io.save returned _ or io.sync_parent returned _)
  }

  claim before Output.save(_, file, _) { file == :accepted or Output.remember returned _ }
  claim before Output.remember(_, remembered) { identical(remembered, state) }
  claim if succeeds {
    Output.save(file: :visit_list, contents: visit_list.bytes) returned _
      and Output.save(file: :point_list, contents: point_list.bytes) returned _
  }

  @remember(state)
  @show(point_list, visit_list)
}

fn Output.remember(self, state: Site) {
  // What's saved reads back as the same books and stake log.
  claim before Output.save(_, file, contents) {
    file == :accepted
      and bytes.try_decode<Accepted>(contents) is some(accepted)
      and accepted.shelf == state.shelf
      and accepted.stake_log == state.stake_log
  }

  claim if succeeds { Output.save returned _ }

  @save(:accepted, bytes.encode(Accepted { shelf: state.shelf, stake_log: state.stake_log }))
}

fn Output.show(self, point_list: Str, visit_list: Str) {
  @save(:visit_list, visit_list)
  @save(:point_list, point_list)
}

// Leaves a file alone if it's already right, so that nobody's sync program sends it again.
fn Output.save(self, file: OutputFile, contents: [u8]) {
  // A file is only ever replaced as a whole.
  claim never uses files except [files.read, io.save, io.sync_parent]
  claim before io.save(path, saved, durable) {
    path == @path(file) and saved == contents and durable
  }

  claim if succeeds {
    io.save returned _
      or any io.read(path, _) returned existing { path == @path(file) and existing == contents }
  }

  existing: List<u8>? = io.read(@path(file)) catch io.Error { reason: :missing, .. } { none }
  if existing is some(same) and same == contents {
    // The save that wrote it may have been stopped before it was durable.
    io.sync_parent(@path(file))
  } else {
    io.save(@path(file), contents)
  }
}

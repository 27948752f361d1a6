// The folder that the watcher writes to. It has the three lists, and the accepted version of each
// file, which is what lets a new run see that a file is half-synced.
import bytes { Bytes }
import error
import io
import ./books { Shelf }
import ./inputs
import ./site { Site }
import ./stakes

data Accepted { shelf: Shelf, stake_log: List<stakes.Entry> }
Accepted is Bytes { is_saved = true }

table OutputFile | file_name: Str {
  accepted       | "accepted.dat"
  visit_list     | "return-visit.txt"
  check_list     | "checks.txt"
  point_list     | "points.txt"
}

// This may be the site's own folder, so none of those may be taken for a book or the stake log.
const are_apart_from_inputs = OutputFile.all.all(file => not inputs.is_input(file.file_name))
claim are_apart_from_inputs

pub fn is_output(name: [u8]) -> Bool { OutputFile.all.any(file => name == file.file_name) }

// Files are saved through the open folder, so they go where the lock is, whatever `path` names by
// then. No link is followed there, as one in a synced folder could have a book overwritten. The
// system releases the lock however the process ends, so it's never left stale.
pub type Output { path: Path, folder: io.Folder, lock: io.Lock }

pub fn Output.open(path: Path) -> Output {
  claim never uses files except [io.Folder.open_or_create, io.Folder.lock]

  folder = io.Folder.open_or_create(path)
  lock = folder.lock(0s) catch io.Error { reason: :busy, .. } {
    fail error.other("another stakewatch is using {path.display()}")
  }

  Output { path, folder, lock }
}

// Nobody would look for the lists in a folder that has lost its name.
fn Output.check_in_place(self) {
  (named, locked) = (io.stat(@path), @folder.stat())
  if not (named is some(first) and locked is some(second) and first.is_same_file(second)) {
    fail error.other("{@path.display()} has been removed or replaced")
  }
}

pub fn Output.load(self) -> Site {
  // It only starts afresh if nothing was saved.
  claim if succeeds {
    io.Folder.read failed io.Error { reason: :missing, .. }
      or any io.Folder.read(_, name, _) returned saved {
        name == OutputFile.accepted.file_name
          and bytes.try_decode<Accepted>(saved) is some(accepted)
          and result.shelf == accepted.shelf
          and result.stake_log == accepted.stake_log
      }
  }

  file_name = OutputFile.accepted.file_name
  saved = @folder.read(file_name) catch io.Error { reason: :missing, .. } { return Site.new() }
  accepted = bytes.try_decode<Accepted>(saved) else fail error.other(
    "{@folder.name_of(file_name)} is damaged. Remove it once every file has finished syncing"
  )
  Site.new(accepted.shelf, accepted.stake_log)
}

pub fn Output.publish(self, state: Site, point_list: Str, visit_list: Str, check_list: Str) {
  // A point that has been shown is on the disk, so a crash can't make the watcher forget it.
  claim before Output.show(_, _, _, _) {
    Output.remember returned _ and (io.Folder.save returned _ or io.Folder.sync returned _)
  }

  claim before Output.save(_, file, _) { file == :accepted or Output.remember returned _ }
  claim before Output.remember(_, remembered) { identical(remembered, state) }
  claim if succeeds {
    Output.save(file: :visit_list, contents: visit_list.bytes) returned _
      and Output.save(file: :point_list, contents: point_list.bytes) returned _
      and Output.save(file: :check_list, contents: check_list.bytes) returned _
  }

  @check_in_place()
  @remember(state)
  @show(point_list, visit_list, check_list)
}

fn Output.remember(self, state: Site) {
  // What's saved reads back as the same books and stake log.
  claim before Output.save(_, file, contents) {
    file == :accepted
      and bytes.try_decode<Accepted>(contents) is some(accepted)
      and accepted.shelf == state.shelf
      and accepted.stake_log == state.stake_log
  }

  claim if succeeds { Output.save returned _ }

  @save(:accepted, bytes.encode(Accepted { shelf: state.shelf, stake_log: state.stake_log }))
}

fn Output.show(self, point_list: Str, visit_list: Str, check_list: Str) {
  @save(:visit_list, visit_list)
  @save(:check_list, check_list)
  @save(:point_list, point_list)
}

// Leaves a file alone if it's already right, so that nobody's sync program sends it again.
fn Output.save(self, file: OutputFile, contents: [u8]) {
  // A file is only ever replaced as a whole, and in the folder that's locked.
  claim never uses files except [files.read, io.Folder.save, io.Folder.sync]
  claim before io.Folder.save(folder, name, saved, _, durable) {
    identical(folder, @folder) and name == file.file_name and saved == contents and durable
  }

  claim if succeeds {
    io.Folder.save returned _ or any io.Folder.read(_, name, _) returned existing {
      name == file.file_name and existing == contents
    }
  }

  existing: List<u8>? = @folder.read(file.file_name) catch io.Error { reason: :missing, .. } {
    none
  }

  if existing is some(same) and same == contents {
    // The save that wrote it may have been stopped before it was durable.
    @folder.sync()
  } else {
    @folder.save(file.file_name, contents)
  }
}

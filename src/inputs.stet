// Reads the site's folder, and offers its files to the Site.
import io
import ./conditions { Found }
import ./reports { Notice }
import ./site { Site }
import ./snapshots {
  File, Snapshot, is_book_in_use, is_log_in_use, is_like_stake_log, has_notice, stake_log_name,
}

// Sync programs give a file a hidden name or another ending until it has arrived.
fn is_book(name: [u8]) -> Bool {
  name.lower_ascii().ends_with(".book") and not name.starts_with(".")
}

pub fn is_input(name: [u8]) -> Bool { is_book(name) or is_like_stake_log(name) }

// Brings the site up to date, and returns a notice for each file that isn't used as it stands.
pub fn read_into(edit state: Site, path: Path) -> List<Notice> {
  // That's the stake log, each book in the folder, and each that was in use but may have gone.
  claim if succeeds {
    any take_snapshot(_, _) returned snapshot {
      (has_notice(result, stake_log_name) or is_log_in_use(snapshot.stake_log, state.stake_log))
        and (every name in snapshot.log_copies { has_notice(result, name) })
        and (every name, _ in old state.shelf { has_book(snapshot, name) })
        and every file in snapshot.book_files {
          has_notice(result, file.name) or is_book_in_use(file, state.shelf)
        }
    }
  }

  take_snapshot(io.Folder.open_to_read(path), state.shelf.keys()).offer_to(edit state)
}

fn take_snapshot(folder: io.Folder, in_use: [Text]) -> Snapshot {
  claim if succeeds {
    result.book_files.all_distinct(file => file.name)
      and (every name in in_use { has_book(result, name) })
      and any io.Folder.list_names(_, _) returned names {
        every name in names {
          if is_book(name) { has_book(result, name) }
        }
      }
  }

  // Each file's contents are those that were read under its own name.
  claim if succeeds {
    was_found(stake_log_name, result.stake_log)
      and every file in result.book_files { was_found(file.name, file.found) }
  }

  listed = folder.list_names()
  var book_names = Set.of(listed.filter(name => is_book(name)))
  book_names.extend(in_use)

  var book_files = List<File>()
  sorted_names = book_names.keys().sorted()
  prove sorted_names.all_distinct(name => name)
  for at, name in sorted_names {
    invariant book_files.size == at and every i in 0..at { book_files[i].name == sorted_names[i] }

    book_files.push(File { name, found: find_file(folder, name) })
  }

  stake_log = find_file(folder, stake_log_name)
  Snapshot { book_files, log_copies: log_copies(folder, listed, stake_log), stake_log }
}

fn log_copies(folder: io.Folder, listed: [Text], stake_log: Found) -> List<Text> {
  // A disk that ignores capitals may list the stake log itself with some.
  ignores_capitals = stake_log is not :missing and not listed.has(stake_log_name)
  listed.filter(name => {
    is_like_stake_log(name)
      and (if ignores_capitals { name.lower_ascii() } else { name }) != stake_log_name
      and not is_folder(folder, name)
  })
}

// What can't be looked at may be a file.
fn is_folder(folder: io.Folder, name: Str) -> Bool {
  (folder.stat(name)?.kind == :folder) catch _ { false }
}

spec fn has_book(snapshot: Snapshot, name: Text) -> Bool {
  any file in snapshot.book_files { file.name == name }
}

spec fn was_found(name: Str, found: Found) -> Bool {
  any find_file(_, asked) returned answer { asked == name and answer == found }
}

fn find_file(folder: io.Folder, name: Str) -> Found {
  claim match result {
    :contents(contents, _) => any io.Folder.read(_, asked, _) returned bytes {
      asked == name and bytes == contents
    }
    :missing => read_file failed io.Error { reason: :missing, .. }
    :unreadable(_) => read_file failed _
  }

  (contents, is_at_rest) = read_file(folder, name) catch e {
    return if e.reason is :missing { :missing } else { :unreadable(e.reason) }
  }

  :contents(contents, is_at_rest)
}

// Also says whether the file was left alone during the read. One that's overwritten in place can
// have new lines above old ones, and even its old `end` line.
fn read_file(folder: io.Folder, name: Str) -> (List<u8>, Bool) {
  before = folder.stat(name)
  had_writer = folder.is_open_for_writing(name) == true
  contents = folder.read(name)
  has_writer = folder.is_open_for_writing(name) == true
  (contents, not had_writer and not has_writer and folder.stat(name) == before)
}

// Reads the site's folder, and offers its files to the Site.
import io
import ./reports { Notice }
import ./site { Site }
import ./snapshots { File, Found, Snapshot, stake_log_name }

// Sync programs give a file a hidden name or another ending until it has arrived.
fn is_book(name: [u8]) -> Bool {
  name.lower_ascii().ends_with(".book") and not name.starts_with(".")
}

pub fn is_input(name: [u8]) -> Bool { is_book(name) or name == stake_log_name }

// Brings the site up to date, and returns a notice for each file that isn't used as it stands.
pub fn read_into(edit state: Site, path: Path) -> List<Notice> {
  folder = io.Folder.open_to_read(path)
  var names = Set.of(folder.list_names().filter(name => is_book(name)))
  names.extend(state.shelf.keys())

  var book_files = List<File>()
  sorted_names = names.keys().sorted()
  proof permutation_distinct(sorted_names, names.keys(), name => name)
  prove sorted_names.all_distinct(name => name)
  for at, name in sorted_names {
    invariant book_files.size == at and every i in 0..at { book_files[i].name == sorted_names[i] }

    book_files.push(File { name, found: find_file(folder, name) })
  }

  Snapshot { book_files, stake_log: find_file(folder, stake_log_name) }.offer_to(edit state)
}

fn find_file(folder: io.Folder, name: Str) -> Found {
  (contents, is_at_rest) = read_file(folder, name) catch e {
    return if e.reason is :missing { :missing } else { :unreadable(e.reason) }
  }

  :contents(contents, is_at_rest)
}

// Also says whether the file was left alone during the read. One that's overwritten in place can
// have new lines above old ones, and even its old `end` line.
fn read_file(folder: io.Folder, name: Str) -> (List<u8>, Bool) {
  before = folder.stat(name)
  had_writer = folder.is_open_for_writing(name) == true
  contents = folder.read(name)
  has_writer = folder.is_open_for_writing(name) == true
  (contents, not had_writer and not has_writer and folder.stat(name) == before)
}

// Saves the file that the instrument imports. The user names it, and it may be in SITE or OUT, so
// it has to be kept from replacing their files or being taken for one.
import file_changes
import file_details
import io
import system
import ./inputs
import ./outputs

pub data Export { file: Path, site_folder: Path, out_folder: Path }

pub data NotSaved { file: Text, why: Text }

pub NotSaved is Shown {
  fn text(self) -> LogLine {
    "the export {@file} can't be saved: {system.unquoted_line(@why)}"
  }
}

type NameIsKept {}

pub fn Export.save(self, contents: [u8]) {
  // The export never takes the name of a book, the stake log or a copy of it in SITE, or of a file
  // of OUT's.
  claim before replace_file(folder, name, saved) {
    saved == contents
      and (not inputs.is_input(name) or is_apart(folder, @site_folder))
      and (not outputs.is_output(name) or is_apart(folder, @out_folder))
  }

  claim never uses files except [files.read, file_details.with_parent, replace_file]
  claim if succeeds { replace_file returned _ }

  @try_save(contents) catch e {
    why = match e {
      io.Error(failure) => "{failure.reason}"
      NameIsKept(_) => "in that folder, its name is for a book, the stake log or a copy of it, "
        + "or one of OUT's files"
    }

    fail NotSaved { file: @file.display(), why }
  }
}

// Both have been looked at, and the path didn't lead to that folder.
spec fn is_apart(folder: io.Folder, path: Path) -> Bool {
  any io.Folder.stat(opened, _) returned some(here) {
    identical(opened, folder) and any io.stat(asked) returned there {
      identical(asked, path) and not (there is some(other) and other.is_same_file(here))
    }
  }
}

fn Export.try_save(self, contents: [u8]) {
  // A link to a folder may be the way to SITE or OUT. One that's barred, or loops, can't be.
  target: io.Stat? = io.stat(@file) catch io.Error { reason: :denied | :invalid, .. } { none }
  if target?.kind == :folder { fail io.error(@file, :is_folder) }

  // A sync may move SITE at any moment, so this looks both before and after the folder is opened.
  earlier = @folders_that_keep(@file.name()?.bytes else [])
  file_details.with_parent(@file, (folder, name) => {
    here = folder.stat() else fail io.error(@file, :missing)
    keepers = earlier + @folders_that_keep(name)
    if keepers.any(keeper => keeper.is_same_file(here)) { fail NameIsKept {} }
    replace_file(folder, name, contents)
  })
}

// Capitals are ignored here, as they are on a memory stick.
fn Export.folders_that_keep(self, name: [u8]) -> List<io.Stat> {
  var folders = List<io.Stat>()
  lower = name.lower_ascii()
  if inputs.is_input(lower) and io.stat(@site_folder) is some(site) { folders.push(site) }
  if outputs.is_output(lower) and io.stat(@out_folder) is some(out) { folders.push(out) }
  folders
}

// A link is replaced and not followed, since it could lead to a book.
const save_options = file_changes.SaveOptions { mode: 0o666, overwrite: :link }

// Leaves a file alone if it's already right, so that nobody's sync program sends it again.
fn replace_file(folder: io.Folder, name: Str, contents: [u8]) {
  claim never uses files except [
    files.read,
    file_changes.save_many,
    file_changes.SaveBatch.stage,
    io.Folder.sync,
  ]
  claim before file_changes.SaveBatch.stage(_, place, staged, _, _) {
    identical(place, folder) and staged == name
  }

  // What can't be read is replaced too.
  is_right = (folder.read(name, contents.size) == contents) catch _ { false }
  if is_right {
    // The save that wrote it may have been stopped before it was durable.
    folder.sync()
  } else {
    file_changes.save_many((edit batch) => {
      batch.stage(folder, name, save_options, add => add(contents))
    })
  }
}

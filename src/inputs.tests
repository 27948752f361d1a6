import system { FakeDisk }

with Fs, Disk, FileInfo, FileControl = FakeDisk.new()

test "a file that's open for writing withdraws nothing, even above its old end line" {
  (name, before, after) = each(
    ("mon.book", "known A 0 0\nend 1\n", "known B 0 0\nend 1\n"),
    ("stakes.txt", "placed A 0 0\nend 1\n", "placed B 0 0\nend 1\n"),
  )
  Fs.files["site/stakes.txt"] = []
  Fs.files["site/{name}"] = before.bytes
  var state = Site.new()
  expect read_into(edit state, "site").is_empty()
  accepted = copy state

  writer = io.open_to_write("site/{name}")
  writer.write_at(0, after[..8])
  expect read_into(edit state, "site").map(notice => notice.text())
    == ["{name}: its corrections wait until the program that's writing it closes it"]
  expect state.shelf == accepted.shelf and state.stake_log == accepted.stake_log
  writer.close()

  expect read_into(edit state, "site").is_empty()
  expect state.shelf != accepted.shelf or state.stake_log != accepted.stake_log
}

test "on a disk that ignores capitals, the stake log isn't taken for a copy of itself" {
  Fs.ignores_case = true
  Fs.files["site/Stakes.txt"] = "placed A 0 0\n".bytes
  Fs.files["site/Stakes 2.txt"] = []
  var state = Site.new()
  expect read_into(edit state, "site").map(notice => notice.file) == ["Stakes 2.txt"]
  expect state.stake_log.size == 1
}

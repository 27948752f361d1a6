import system { FakeDisk }

const book = "known A 0 0\n"
const line = "A,0.000,0.000\n"

fn disk_with_folders() -> FakeDisk {
  var disk = FakeDisk.new()
  for path in ["site/mon.book", "site/old/mon.book", "out/points.txt", "stick/day1.txt"] {
    disk.files[path] = book.bytes
  }

  disk
}

with Fs, Disk, FileInfo, FileControl = disk_with_folders()

fn save_as(file: Path, out_folder: Path = "out") {
  Export { file, site_folder: "site", out_folder }.save(line)
}

fn expect_saved(file: Path) {
  save_as(file)
  expect io.read_text(file) == line
}

fn expect_refused(file: Path, out_folder: Path = "out") {
  before = copy Fs.files
  expect save_as(file, out_folder) fails NotSaved { .. }
  expect Fs.files == before
}

test "a book's or a list's name is free in any other folder" {
  expect_saved("stick/{each("day1.txt", "mon.book", "stakes.txt", "points.txt")}")
  for name in ["points.txt", ".mon.book", "mon.book.csv", "stakes.csv"] {
    expect_saved("site/{name}")
  }

  for name in ["mon.book", "stakes.txt", "stakes 2.txt"] { expect_saved("out/{name}") }
  expect_saved("site/old/mon.book")
}

test "the export can't be a book, the stake log or a copy of it, however its folder is named" {
  file_details.make_symlink("site", "synced")
  name = each("mon.book", "new.book", "NEW.BOOK", "stakes.txt", "Stakes.TXT", "Stakes 2.txt")
  expect_refused("site/{name}")
  expect_refused("./stick/../site/{name}")
  expect_refused("synced/{name}")
}

test "the export can't be one of OUT's files" {
  name = each("accepted.dat", "return-visit.txt", "points.txt", "checks.txt", "POINTS.TXT")
  expect_refused("out/{name}")
  expect_refused("site/{name}", "site")
}

test "a link is replaced, and what it led to is left alone" {
  file_details.make_symlink("../site/mon.book", "stick/old.csv")
  file_details.make_symlink("../site/new.book", "stick/new.csv")
  file_details.make_hard_link("site/mon.book", "stick/hard.csv")
  file_details.make_symlink("loop.csv", "stick/loop.csv")
  for name in ["old.csv", "new.csv", "hard.csv", "loop.csv"] { expect_saved("stick/{name}") }
  expect io.read_text("site/mon.book") == book and not io.exists("site/new.book")
}

test "a folder isn't replaced or made, and a link to one stays" {
  file_details.make_symlink("site", "synced")
  expect_refused("stick")
  expect_refused("synced")
  expect_refused("unplugged/restake.csv")
  expect io.exists("synced/mon.book") and not io.exists("unplugged")
}

test "an export that's already right is left alone, but not one that only starts right" {
  io.save("stick/a.csv", line + line)
  expect_saved("stick/a.csv")
  first = io.stat("stick/a.csv")
  expect_saved("stick/a.csv")
  expect io.stat("stick/a.csv") == first
}

test "the export is saved while SITE is away" {
  io.rename("site", "old")
  expect_saved("stick/stakes.txt")
}

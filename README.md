# stakewatch

When a surveyor corrects a field book, stakes that were placed from the old coordinates end up in
the wrong place. stakewatch watches the folder that you sync your books to, works out every point
again when they change, and keeps a list of the stakes to revisit, with how far to move each one and
which way. It runs on Linux.

## Getting started
From the top of this project, build the program and copy it to a new folder as `stakewatch`:
```sh
stet build
mkdir -p tmp/demo/site
cp tmp/main tmp/demo/stakewatch
cd tmp/demo
```
Write a field book, and log a stake that was placed from it. Then correct two distances:
```sh
cat > site/monday.book <<'END'
#     point  east        north
known BM1    345000.000  6300000.000
#     point  station  backsight  angle  distance
shot  P1     BM1      north      100g   25.000
shot  P2     P1       BM1        100g   10.000
END
echo 'placed P2 345025.000 6300010.000' > site/stakes.txt
./stakewatch site out --once

sed -i 's/25.000/25.009/; s/10.000/10.012/' site/monday.book
./stakewatch site out --once
```
The second run prints this list. P2's stake lies 15 mm southwest of where it should be.
```text
Stakes to revisit: 1 of 1

Stake  Off by  To the  Move it            New east    New north
P2      15 mm  SW      9 mm E, 12 mm N  345025.009  6300010.012
```
Leave out `--once`, and it keeps watching, even after you log out. Here you move the stake and log
that, and the saved list then reads `Stakes to revisit: 0 of 1`.
```sh
nohup ./stakewatch site out > watch.log 2>&1 &
echo 'placed P2 345025.009 6300010.012' >> site/stakes.txt
sleep 1
cat out/return-visit.txt
```
`watch.log` says what was appended, corrected and moved. To stop the watcher, run `kill $!` in the
same shell.

## What is proved, and what is only tested
These are proved of each update that finishes:
- **Positions.** Every position follows from known points by a chain of the readings in use, with no
  break, loop or contradiction. Every point with such a chain has a position, unless one of its
  shots gives none. A check never counts as a reading.
- **The list.** It has one row for each stake that's unresolved or off by more than the tolerance,
  in whole millimeters, and for no other. Moving a stake as its row says puts it on its point.
- **Books.** A book that can be read and has no bad line is used whole, or held at its last version.
  It's held if it has lost an entry and isn't closed by `end N`, or has changed other than by
  growing while it's being written. Otherwise a book that's there is only held if it alone would
  lose a point. A closed book that isn't being written is always taken, unless another looks
  half-synced.
- **The stake log.** If it can be read and has no bad line, appended entries are always taken.
  Unless it's closed, no stake loses an entry, and a stake only leaves the ground by a `pulled` line
  below its unchanged entries.
- **Notices.** The list has a notice for a book or the stake log just when that file isn't used as
  it stands, and `--once` exits with 3 just when the list has a notice. `points.txt` and
  `checks.txt` have each notice about a book too.
- **Checks.** Every check in use is judged, and the list has just those that don't pass.
  `points.txt` marks just the points that are in doubt, and the list has just their stakes.
- **The export.** It has just the stakes that the list gives as off, in the same order and with the
  same coordinates, and it changes nothing that the lists say.
- **What's written.** The program only writes its four files in OUT, and the export. None takes the
  name of a book or the stake log in SITE. What it remembers is saved before the lists are.

The search for books that are safe to take together is only tested, so a proved check goes over its
answer on every change. That check makes sure of three things:
- No point is withdrawn or loses its position while any book looks half-synced, or at other times
  unless a closed book has changed.
- The books that arrive with a closed one lose no point that it alone would have kept.
- A missing book is only forgotten once each of its entries has an exact repeat in use.

The rest is only tested:
- Tests cover which files count as books, whether one is being written, and what a line's words and
  numbers mean. They cut files off at every byte.
- The trigonometry, and so where each shot and check lands, is compared with a surveyor's azimuth
  formula.
- That every safe change is taken, with closed books first, is compared with every other choice of
  books on small random syncs.
- Tests cover how everything is printed, including the digits of a coordinate, the order of the
  rows, the cause that a notice gives and the check that a doubt names.
- Tests also cover the command line, carrying on from one update to the next, watching, locking,
  links, names in capitals, signals, full disks, power cuts and speed.
- Tests show that the export can be saved, and that the lists still are when it can't. The limits
  below have cases with links where each fails.

`stet prove --thorough` runs the proofs, and `stet test --thorough --scripts` runs the tests.

## The command
    stakewatch SITE OUT [--once] [--tolerance MM] [--misclosure MM] [--export FILE]

SITE is the folder that you sync. It has the field books, named `*.book`, and the stake log,
`stakes.txt`. OUT gets the list in `return-visit.txt`, the coordinates in `points.txt`, every
check's result in `checks.txt`, and the watcher's memory in `accepted.dat`. Give each site its own
OUT.

- `--once` prints the list and exits. The exit code is 3 if some file isn't used as it stands, or
  else 4 if some check doesn't pass, or else 0. It's 1 for a failure, and 2 for a wrong command
  line.
- `--tolerance 5` leaves out stakes that are off by 5 mm or less. By default, 1 mm is enough to list
  one.
- `--misclosure 5` only passes checks that miss by 5 mm or less, in place of the usual 10.
- `--export FILE` also saves a file for the instrument, with a line such as
  `P2,345025.009,6300010.012` for each stake that's off. It replaces whatever was there, and its
  folder has to exist. If it can't be saved, the lists still are, and `--once` exits with 1.

## The files
| Line | Meaning |
|-|-|
| `known POINT EAST NORTH` | In a book, this is a control point. |
| `shot POINT STATION BACKSIGHT ANGLE DISTANCE` | In a book, this is an angle clockwise from the backsight, or from grid north if that's `north`, and a horizontal distance. |
| `check POINT STATION BACKSIGHT ANGLE DISTANCE` | In a book, this is a shot that's only compared with its point. |
| `placed POINT EAST NORTH` | In the log, a stake was driven from these coordinates. Add another such line once you've moved it. |
| `pulled POINT` | In the log, the stake is gone. |
| `end N` | In either, this optional last line *closes* the file. It says that the file is complete, and has N entries. |

`known` and `shot` lines are *readings*, and every line but `end` is an *entry*. Lengths are in
meters, with a decimal point or comma and no thousands separator. Angles are in gons (`50.25g`),
degrees (`45.225d`) or degrees, minutes and seconds (`45-13-30`). `#` starts a comment.

A point is *unresolved* if its chain breaks or loops, or has a point with two different readings.
Nothing is averaged, so use a `check` line to measure a point again.

## Half-synced files
Appended entries and corrected values count as soon as their line break has arrived. But a change
that removes an entry, or leaves a point unresolved, looks just like a sync that stopped partway. So
the file is *held* until you close it with `end N`. Meanwhile its last accepted version is used, and
a notice at the top of the list says so. The same goes for a stake log that corrects a stake and
leaves it pulled. To add to a closed file later, remove its `end` line first.

A file that can't be read or has a bad line is held until it's mended. A missing book stays in use
until each of its entries has an exact repeat in use, as after a plain rename. To withdraw a book,
or to rename and correct it at once, save just `end 0` under its old name. You can delete that file
once it has no notice.

Changes that are safe together are taken together, whichever other books are held. So a benchmark
that's repeated in several books is corrected once every copy has been.

What a closed book lacks may be in the part of another book that hasn't arrived. So a closed book
that would lose a point waits while any book *looks half-synced*, in one of these ways:
- It can't be read, or has a bad line or an unfinished last line.
- It has lost a reading or a check, and isn't closed.
- It's being written, and has changed other than by growing.
- It's missing, along with an entry that no other book repeats exactly.

## Checks
A check fails if it lands farther from its point than `--misclosure` allows, in whole millimeters.
It's unresolved if its point, station or backsight has no position, or if it lands nowhere. If any
check is in use, the list ends like this:
```text
Checks to look into: 2 of 3

Check  From  Book      Result
BM3    T2    mon.book  fails: 900 mm E
X      T2    mon.book  unresolved: X is in no field book

Stake  In doubt, because of
C1     the check of BM3 from T2
```
If a failed check has the same station and backsight as its point's own shot, that point is its only
*suspect*. Otherwise the suspects are the shot points among its point, station and backsight, and
along their chains. If there are none, they're the known points that it names. A resolved point is
*in doubt* if it's a suspect, or its chain passes through one as a station or a backsight.

## Limits
Some half-synced files can't be told from whole ones:
- A book looks whole if it hasn't begun to arrive, or is cut at a line break below all its old
  entries. A closed book doesn't wait for it, so a point that's moving there, or a benchmark that's
  corrected in both, can be lost until the rest arrives.
- A point that moves from a closed book to one that's held for a mistake is withdrawn meanwhile.
- A check that moves from a closed book to a cut-off one is off the list until it arrives. So is a
  check whose book is cut off between it and a new check of the same point above it.
- A stake log that's cut off just after a `pulled` line drops that stake until the rest arrives,
  unless the stake's earlier entries have changed too. One that's cut off just after an inserted
  `placed` line looks like a correction of the next one.
- `end N` has no checksum. A sync that overwrites a closed book in place goes unseen if it leaves
  new lines above old ones that are all valid and add up to the old count. That only happens if it
  has died, or is another user's or another machine's, since Linux only tells who is writing your
  own files on a local disk.

Take care with folders, links and names:
- With OUT inside SITE, a sync that deletes extra files takes the watcher's memory.
- A link in OUT to a folder elsewhere is refused, as SITE or on the way to the export. If the export
  names that link itself, the link is replaced.
- If the export names a folder in which SITE is a link, no list is saved.
- An export that names a link to a file replaces the link, so it doesn't reach that file.
- The export can overwrite another site's files.
- The export has no notices, so read the list to see whether it may be out of date.
- `accepted.dat` has no checksum. If damage leaves it readable, a held or missing book is used with
  the damaged values.
- `#` starts a comment even inside a word, so `pulled B#2` pulls B.

Large syncs take time, and the search for safe books has a limit:
- An update of 100,000 points and stakes in 500 books takes about half a second and 200 MB. It takes
  1 to 5 seconds and up to 400 MB when every book changes, hundreds are held or a closed book drops
  points. Hundreds of held books on one traverse can take 10 seconds.
- At that size, a held book adds up to 0.1 s if it has an unfinished last line, drops only
  unresolved points, or has a shot that's off the grid or whose station lands on its backsight.
- If any one of several books could make a change safe, the program guesses among them. After 100
  guesses a book is held, or a point that a closed book drops is lost, and each such search can take
  half a minute. A book that can't be done without takes no guess.

NOTES.md has the rules that must always hold, and the finer ones that this page leaves out.

## The code
`Watcher.refresh` in src/watcher.stet is one update, and is the place to start reading. It reads the
folder (inputs), sees whether each file is whole (conditions), offers the files to the site
(snapshots), works out the positions (survey), and writes the lists (reports and outputs). The
comment on `Site.offer_books` in src/site.stet gives the steps by which a book is taken or held.

Each module's tests are beside it. Those in src/scenes run the whole program on a simulated machine,
and the scripts in test/ run the built one.

# stakewatch

Watches a surveyor's field books, recomputes positions as the books grow or are corrected, and keeps
a list of the stakes that were placed from coordinates that have since changed, or that a failed
check shot puts in doubt. It's for Linux.

## Running it
`stet build` writes the program to tmp/main. The examples call it `stakewatch`.

    stakewatch SITE OUT [--once] [--tolerance MM] [--misclosure MM] [--export FILE]

SITE is the folder that you sync. It has the field books, named `*.book`, and the stake log,
`stakes.txt`. OUT gets `return-visit.txt`, the current coordinates in `points.txt`, every check's
result in `checks.txt`, and `accepted.dat`, which is what the watcher remembers between runs. Give
each site its own OUT.

Any other file in SITE whose name begins with `stakes` and ends with `.txt`, in capitals or not, may
be a sync's copy of the stake log. It isn't used, and the list has a notice until it's moved away.

It runs until it's stopped, and logs what was appended, corrected and moved on standard error. With
`--once` it prints the list and exits: with 0, with 3 if some file isn't used as it stands, or else
with 4 if some check doesn't pass. It exits with 1 if it failed, or with 2 for a wrong command line.
`--tolerance 5` leaves out stakes that are off by 5 mm or less, and `--misclosure 5` only passes
checks that miss by 5 mm or less, in place of the usual 10.

```sh
mkdir site
cat > site/monday.book <<'END'
#     point  east        north
known BM1    345000.000  6300000.000
#     point  station  backsight  angle  distance
shot  P1     BM1      north      100g   25.000
shot  P2     P1       BM1        100g   10.000
END
echo 'placed P2 345025.000 6300010.000' >> site/stakes.txt
stakewatch site out --once

sed -i 's/25.000/25.009/; s/10.000/10.012/' site/monday.book
stakewatch site out --once
```
The second run prints this. P2's stake lies 15 mm southwest of where it should be.
```text
Stakes to revisit: 1 of 1

Stake  Off by  To the  Move it            New east    New north
P2      15 mm  SW      9 mm E, 12 mm N  345025.009  6300010.012
```

## A file for the instrument
With `--export FILE`, FILE is saved whenever the lists are, in place of whatever was there. It has
the name, new east and new north of each stake that's off, in the list's order:

    P2,345025.009,6300010.012

There's no header, and lines end with LF. A name with a comma or a double quote goes in double
quotes, with its own doubled. An unresolved stake has no line, and doubt makes no difference. FILE
has no notices, so read the list to see whether it may be out of date.

FILE may be in any folder that exists. But in SITE it can't have the name of a book, the stake log
or a copy of it, and in OUT it can't have that of one of the four files, even in capitals. A link is
replaced, and not followed.

If FILE can't be saved, the lists still are. `--once` then prints no list, names FILE on standard
error and exits with 1. A running watcher logs it once, and tries again every 2 s.

## The files
| Line | Meaning |
|-|-|
| `known POINT EAST NORTH` | In a book: a control point |
| `shot POINT STATION BACKSIGHT ANGLE DISTANCE` | In a book: an angle clockwise from the backsight, or from grid north if that's `north`, and a horizontal distance |
| `check POINT STATION BACKSIGHT ANGLE DISTANCE` | In a book: a shot that's only compared with its point. It defines no point and disputes no reading |
| `placed POINT EAST NORTH` | In the log: a stake was driven from these coordinates. Add another such line once you've moved it |
| `pulled POINT` | In the log: the stake is gone |
| `end N` | In either, as an optional last line: the file is complete, and has N entries |

Lengths are in meters, with a decimal point or comma and no thousands separator. Angles are in gons
(`50.25g`), degrees (`45.225d`) or degrees, minutes and seconds (`45-13-30`). `#` starts a comment.

A number may have any count of decimals. It's rounded to the nearest nanometer, millionth of a gon
or a degree, or hundredth of a second, and a half goes away from zero. Its range is checked before
that, so `45-13-59.999` is read as `45-14-00`, but `400.0000001g` is a bad line.

## Checks
A check's misclosure is where it lands as seen from its point, in whole millimeters, like a stake's
offset. It fails if that's beyond `--misclosure`. It's unresolved if its point, station or backsight
has no position, or if it lands nowhere. No result holds a book. If any check is in use, the list
ends like this, with the checks in the order of their books' names and then their lines:
```text
Checks to look into: 2 of 3

Check  From  Book      Result
BM3    T2    mon.book  fails: 900 mm E
X      T2    mon.book  unresolved: X is in no field book

Stake  In doubt, because of
C1     the check of BM3 from T2
```
A failed check's *suspects* are:
- Its point alone, if that point's own shot has the check's station and backsight.
- Otherwise, every shot point among its point, station and backsight, and their chains back to known
  points.
- If there are none, the known points that it names.

A resolved point is *in doubt* if it's a suspect, or its chain passes through one as a station or a
backsight. A passing check clears nothing, and an unresolved one has no suspects. The list has each
such stake, off or not, and `points.txt` marks each such point. Both name the first check that puts
it in doubt.

## Half-synced files
Appended readings and corrected values count as soon as their line break has arrived. But a change
that removes an entry, or leaves a point unresolved, looks just like a sync that stopped partway.
It waits until the file ends with `end N`. Meanwhile the last accepted version is used, and the top
of the list says so. The same goes for a stake log that corrects a stake and leaves it pulled, and
for a file that's missing or has a bad line. To add to a file later, remove its `end` line first.

A missing book is only forgotten once each of its entries has an exact repeat in use, as after a
plain rename. **To rename a book and correct it at once,** also save just `end 0` under its old
name. You can delete that file once it has no notice.

A check is an entry, and counts toward `end N`. A point's checks and its readings are counted
separately, so neither makes up for losing the other.

**The limit** is that checks are counted by their point, so one that's replaced by another of the
same point is a correction. If a check is inserted above an older one of the same point, and the
book is cut off between them, the older one is off the list until it arrives.

`points.txt` and `checks.txt` begin with the same notices as the list, apart from those about the
stake log or its copies, which change no coordinate. With none, each is just its table.
```text
These coordinates may be out of date:
  b.book: line 3 isn't used until it has a line break

Point        East        North
BM1    345000.050  6300000.000
```

### When a closed book waits
What a closed book lacks may be in the part of another book that hasn't arrived. A book *looks
half-synced* if any of these is so:
- It can't be read, or has a bad line or an unfinished last line, even one that's just a comment.
- It has lost a reading or a check, and isn't closed.
- It's being written, and has changed other than by growing.
- It's missing, along with a reading or a check that no other book repeats exactly.

While any book looks half-synced, no point is withdrawn or loses its position. A closed book is then
only taken if it's safe, alone or with others, though it may have fewer entries than before.
Otherwise its notice names the first by name of the books that look half-synced:

    a.book: it would leave a point without a position, so it waits for b.book

Once no book looks half-synced, closed books are always taken. Nothing waits for the stake log, or
for a book that's only held for what it would do to the points.

**The limit** is that a book looks whole if it hasn't begun to arrive, or is cut at a line break
below all its old entries. A closed book doesn't wait for such a book, so a point that's moving
there, or a benchmark that's corrected in both, can be lost until the rest arrives.

### When several books change
Changes that are safe together are taken together, whichever other books are held. So a benchmark
that's repeated in several books is corrected once every copy has been.

A held book's notice names the first point that it alone would leave unresolved, if the cause would
still hold with every book that doesn't look half-synced taken as it stands. Otherwise it names the
first of its own points that would then lose its position, and why. If there's none, it says:

    c.book: it would leave a point without a position, so it waits for the other held books

Changed books can contradict each other, as when a new book has the benchmark that two others have
just corrected. The rule is then:
- Closed books come first, along with any others that save points which they would lose. While a
  book looks half-synced, they're tried like the rest, but before them.
- The rest are tried in the order of their names, each with the books that it can't do without. One
  is taken if that withdraws no point and leaves none unresolved, so the first name wins.
- A book that could be made safe by any one of several others may be put off until last. Those
  others are then guessed at, in the order of their names.

**The limit** is 100 guesses for a book, after which it's held, or for a point that a closed book
would lose, after which it's lost. Shots from one station and backsight share one search, unless
another book has a different reading of them. A book that can't be done without takes no guess, so
there's no limit on how many can be corrected together.

## How it's checked
### Proved
The proofs are about one update that finishes. They all leave these to the tests:
- That the folders and options are the ones on the command line, and that each update starts from
  the versions that the last one accepted.
- Which files count as books or as copies of the stake log, whether a file is being written, and
  what a line's words and numbers mean.
- Where a shot or a check lands, and so whether that's on the grid.
- How things are printed: the digits of a coordinate, the order and columns of the rows, the wording
  of notices and results, and the table in `checks.txt`.
- That a saved file reaches the disk whole, and not through a link.

The first two rules are about files that can be read and have no bad line.

- **Which books are used.** A book is used as a whole, or else held with its last version unchanged.
  - It's held if it has lost an entry and isn't closed by `end N`, or has changed other than by
    growing while it's being written. So is a missing book, if it had an entry that no other
    book repeats exactly.
  - Any other book is only held if taking it alone would withdraw a point or leave one unresolved,
    or if it's missing and one of its entries has no repeat in use.
  - If no book looks half-synced, a closed one is always taken, unless it's being written.
  - Finding books that are only safe together, and which book a notice says to wait for, are only
    tested.
- **The stake log.** Appended entries are always taken. Unless the log is closed, no stake loses an
  entry, and a stake only leaves the ground by a `pulled` line below its old entries, which must be
  unchanged. Corrections that keep to this are taken once the log isn't being written. So a log
  that's cut off just after a `pulled` line can still drop that stake until the rest arrives.
- **Notices.** The list has a notice for a book or the stake log just when the entries in use aren't
  those of all the file's lines, blanks and comments aside. So a missing book has one while it's
  still in use. There's also one for each copy of the stake log, and if the log is missing or the
  folder can't be read. `points.txt` and `checks.txt` have each notice that isn't about the stake
  log or a copy. `--once` prints the list that it saved, and exits with 3 just when that has a
  notice.
- **Positions.** Every position follows from known points by a chain of readings in use, with no
  break, no loop and no reading that another contradicts. Every point that has such a chain is
  resolved, unless one of its shots gives no position. A backsight is refused just when it's less
  than 1 mm from its station. A check never counts as a reading.
- **The list.** It's made from the files in use. It has one row for each stake that's unresolved, or
  off by more than the tolerance, and for no other. A stake is judged in whole millimeters against
  its latest `placed` entry, and with no tolerance, rounding never hides an error of 1 mm. The count
  at the top is the number of rows, and a row's "Move it" puts the stake on its point.
- **Checks.** Every check in use is judged. It's unresolved just when a point that it names has no
  position, or it lands nowhere. Otherwise it passes just when it lands within the limit, in whole
  millimeters. The list has a row for each that doesn't pass and no other. If there's such a row and
  no notice, `--once` exits with 4, and not otherwise. That a repeated check counts twice is only
  tested.
- **Doubt.** `points.txt` has a row for every point, and marks just those that are in doubt by the
  rule under Checks above. The list has a row for just their stakes in the ground. Each point's
  first check is found, but that its row names that check is only tested.
- **The export.** It has a line for each row that the list gives as off and no other, in the same
  order, with that row's name, quoted as above, and its coordinates. It's saved after the lists, and
  changes nothing that they say. If saving it fails, so does `--once`. It never takes the name of a
  book, the stake log or a copy of it in SITE, or of one of the four files in OUT, though
  `POINTS.TXT` and the like are only tested. It isn't proved that any other FILE can be saved, or
  that the lists are saved whatever FILE is. REVIEWS.md has cases with links where each fails. The
  message and trying again are only tested.
- **What's written.** Apart from the export, the program only makes and locks OUT, and saves its
  four files there. None has the name of a book or the stake log. The lists are only written once
  `accepted.dat` has been saved, with bytes that read back as the books and stake log in use. A new
  run starts from that file if it's there. What happens when another folder takes OUT's name is only
  tested.

### Checked on every change
The search for safe books is only tested, so its answer is checked. It's proved that the check is
made and is right.
- While any book looks half-synced, no point is withdrawn or loses its position. Nor is one at other
  times, unless a closed book has changed.
- If one has, the books that arrive with it lose no point or position that the closed books alone
  would have kept.
- A missing book is only forgotten if each of its entries is both in another book's file and in the
  version of it that's in use.

### Only tested
- That every safe change is taken, that closed books come first, and that open books save what
  points they can from a closed one, against every subset of small random syncs.
- That every point is where it would be if the missing books were still there, on the same syncs.
- Which point and cause a notice gives, and that it never says that two whole books disagree when
  their files agree, on those too.
- That dropping points is quick, on 31 syncs of 100,000 points.
- The trigonometry, on drawn stations, backsights, angles and distances against a surveyor's azimuth
  formula, and on a few shots that were worked out to 60 digits.
- Numbers, against exact arithmetic, and files that are cut off at any byte.
- The printed list, by reading it back for drawn stakes, and the cause that's given for an
  unresolved point, against a plain model.
- The command line, the log, watching, files that change while they're read, locking, signals, full
  disks and power cuts.

## Speed
A site of 100,000 points and stakes in 500 books takes about half a second and 200 MB for each
update. It takes 1 to 5 seconds and up to 400 MB when every book changes, hundreds are held, or a
closed book drops points, wherever they have gone. On one traverse through all the points, hundreds
of held books can take 10 seconds.

At that size, a held book adds up to 0.1 s more if it has an unfinished last line, drops only
unresolved points, or has a shot that's off the grid or whose station lands on its backsight. Using
up the guesses can add half a minute, for each book or lost station that needs them. Ten thousand
failed checks add about 0.2 s, even on one traverse through all the points.

# Notes

## Open questions about the spec
There are none.

## Rules that must always hold
README.md gives the limits on rules 4, 5, 7, 12 and 14.

1. Every stake that's off is on the list, and no stake that's right. It's judged in whole
   millimeters against the coordinates that it was placed from, so small corrections add up.
2. If I move a stake as the list says, it ends up on its point.
3. A point's position follows from the readings now in use, by a chain back to known points. If the
   chain breaks or loops, the point has no position, and its stake is never passed as right.
4. A half-synced field book never withdraws a point or leaves one unresolved, whichever books arrive
   with it, and even if the watcher restarts meanwhile. While any book looks half-synced, no point
   is withdrawn or loses its position, whichever books are closed. This outranks `end N`.
5. A half-synced stake log never makes the watcher forget a stake.
6. If a file of mine isn't being used as it stands, the list says so. If it's a book, `points.txt`
   and `checks.txt` say so too.
7. The watcher never changes my books or my stake log, and I never see half a list.
8. A safe correction is taken at once, whichever books are held or waiting.
9. A number is never refused just for having more decimals than are needed.
10. A check never gives, moves or takes away a position.
11. Every check that doesn't pass is on the list, and `points.txt` marks every point in doubt and no
    other.
12. A half-synced book never withdraws a check, even if the watcher restarts meanwhile.
13. The export has just the stakes that the list gives as off, with the same coordinates.
14. Asking for an export never changes what the lists say.
15. A book going missing never moves a point or settles a dispute.
16. No notice says that two books disagree when their files agree, unless one looks half-synced.
17. Where nothing has to be guessed, dropping points from a closed book adds seconds at most, even
    at 100,000 points.

## Other rules
### Reading the files
- Hidden files and whatever is in a subfolder are ignored, and `.book` may be in capitals. A folder,
  a link or a pipe with a book's name counts as a book that can't be read.
- Anything else in SITE, but for a folder, whose name begins with `stakes` and ends with `.txt`, in
  capitals or not, may be a sync's copy of the stake log. It isn't used, and has a notice until it's
  moved away. On a disk that ignores capitals, `Stakes.txt` is the log itself.
- Lines end with LF or CR LF. A CR in the middle of a line makes it a bad line, even in a comment.
- A last line with no line break is unfinished, even if it's a comment or just spaces, unless it's
  the right `end N` or a comment or spaces below that. If it hides no entry, it only gets a notice
  when the file is held. A notice only says which `end N` to add if the last line is whole, and
  isn't an `end` line.
- Point names are case-sensitive, have no spaces, and are shared by all the books, so a reading may
  refer to any line of any book. A book can't name a point `north`.
- A number is rounded to the nearest nanometer, millionth of a gon or a degree, or hundredth of a
  second, and a half goes away from zero. A length beyond 100,000 km, a negative distance or an
  angle over a full turn is a bad line. That's checked before rounding, so `45-13-59.999` is read as
  `45-14-00`, but `400.0000001g` is bad.

### Positions and lists
- There are no heights, and the grid is flat. Positions aren't rounded to millimeters along a chain.
- An exact repeat of a reading is harmless, but `0g` and `400g` count as different angles.
- A point is also unresolved if its station is within 1 mm of its backsight, or a coordinate would
  be beyond 100,000 km.
- A point has one stake, and its latest entry in the log counts.
- Each coordinate is rounded before two are compared, and half a millimeter rounds up. `--tolerance`
  and `--misclosure` are compared with the offset's exact length, which is rounded when it's
  printed. So `--tolerance 5` lists a stake that's 1 mm east and 5 mm north, as off by 5 mm.
- The stakes that are farthest off are listed first, and the unresolved ones last. Checks are in the
  order of their books' names and then their lines, and a repeated one counts twice.
- A passing check clears no doubt, and an unresolved one has no suspects. A stake in doubt is listed
  whether it's off or not. The list and `points.txt` name the first check that puts it in doubt.
- The list has a notice if the stake log is missing, or SITE can't be read. `points.txt` and
  `checks.txt` begin with the list's notices, apart from those about the stake log or its copies.
- The watcher's log has a line of its own for a book's checks, as in
  `mon.book: checks: 1 appended (BM3)`.

### Which books are taken
- A point's checks and its readings are counted separately, so neither makes up for losing the
  other. A check that's replaced by another of the same point is a correction, and no result holds a
  book.
- While a program has a file open for writing, only appended lines are taken from it.
- A file is taken or held as a whole. So a benchmark's correction in an open book waits while a book
  that repeats it is held, and a closed book's corrections wait along with the point that it would
  lose. Nothing waits for the stake log, or for a book that's only held for what it would do.
- Only points that were there before a sync are protected. If books that arrive together disagree
  about a new point, they're taken, and it's unresolved.
- If changed books contradict each other, or lose a point between them, closed ones come first,
  along with any others that save points which they would lose. While a book looks half-synced,
  closed ones are still tried first, but only taken if they're safe, and one that's waiting holds up
  no other. The rest are tried in the order of their names, each with the books that it can't do
  without.
- A book that any one of several others could make safe may be put off until last, and those others
  are guessed at in the order of their names. Lost shots from one station and backsight share one
  search, unless another book has a different reading of them.
- A repeat lets a missing book be forgotten if it's both in another book's file and in the version
  of it that's in use. One is enough, however often the missing book had that entry. While its
  repeats are in a held book, the missing book stays in use and can be disputed, but doesn't look
  half-synced. Apart from keeping closed books waiting, it has no say in which others are taken.

### What a held book's notice says
- A closed book's notice names the first by name of the books that look half-synced.
- An open book's names the first point that it alone would leave unresolved, if the cause would
  still hold with that book and all those that look whole taken as they stand. Otherwise it names
  the first of its own points that would then lose its position, or if there's none, says that it
  waits for the other held books.
- A cause still holds if what it says would be so, even if the point would have other faults too.
  Two books with the same readings of a point agree, and a disputed point is on no loop.

### Watching and saving
- The watcher looks at the files after a 200 ms pause in a sync, or 2 s at the most, and every 30 s
  in any case. If it can't watch the folder, or save the lists or the export, it logs that once and
  tries every 2 s.
- Only one watcher can use an OUT, which may be SITE or inside it. It stops at its next look if OUT
  is removed, or another folder takes its name. It won't start if `accepted.dat` can't be read back.
- A list or an export that's already right is left alone, so that it isn't synced again. A list
  isn't saved through a link, so a link with its name makes the save fail.
- The export has no header, and its lines end with LF. A name with a comma or a double quote goes in
  double quotes, with its own doubled. An unresolved stake has no line, and doubt makes no
  difference.
- The export is saved after the lists, so it stays as it was if one of them can't be saved. If it
  can't be saved itself, `--once` prints no list, and names it on standard error.
- The export can't be saved in SITE under the name of a book, the stake log or a copy of it, or in
  OUT under that of one of its four files, even in capitals. Nor can it replace a folder, or a link
  to one, apart from the link in OUT that README.md's limits name.

# Notes

## Open questions about the spec
There are none.

## Rules that must always hold
1. Every stake that's off is on the list, and no stake that's right. It's judged in whole
   millimeters against the coordinates that it was placed from, so small corrections add up.
2. If I move a stake as the list says, it ends up on its point.
3. A point's position follows from the readings now in use, by a chain back to known points. If the
   chain breaks or loops, the point has no position, and its stake is never passed as right.
4. A half-synced field book never withdraws a point or leaves one unresolved, whichever books arrive
   with it, and even if the watcher restarts meanwhile. While any book looks half-synced, no point
   is withdrawn or loses its position, whichever books are closed. This outranks `end N`. README.md
   gives its limit, which is a book that looks whole and isn't.
5. A half-synced stake log never makes the watcher forget a stake.
6. If a file of mine isn't being used as it stands, the list says so. If it's a book, `points.txt`
   and `checks.txt` say so too.
7. The watcher never changes my books or my stake log, and I never see half a list.
8. A safe correction is taken at once, whichever books are held or waiting.
9. A number is never refused just for having more decimals than are needed.
10. A check never gives, moves or takes away a position.
11. Every check that doesn't pass is on the list, and `points.txt` marks every point in doubt and no
    other.
12. A half-synced book never withdraws a check, even if the watcher restarts meanwhile. Its limit is
    given below.
13. The export has just the stakes that the list gives as off, with the same coordinates.
14. Asking for an export never changes what the lists say.
15. A book going missing never moves a point or settles a dispute.
16. No notice says that two books disagree when their files agree, unless one looks half-synced.
17. Where nothing has to be guessed, dropping points from a closed book adds seconds at most, even
    at 100,000 points.

## Other rules
- A change that would withdraw a point or a check, or leave a point unresolved, waits until the book
  has a last line `end N` that counts its entries. Every other change is taken without one, whatever
  it does to a check's result.
- A closed book only waits for a half-synced one if it would lose a point. So a check that's moving
  from a closed book to one that's cut off is off the list until its line arrives.
- A comment with no line break is an unfinished last line, unless it's below `end N`, and so is a
  line of spaces. A closed book can wait for such a book, until the line break is added. A held book
  or stake log gets the notice for an unfinished line, but one whose entries are all in use doesn't.
- If a closed book and an open one are each safe but contradict each other, the closed one wins
  whatever their names are, even while a third looks half-synced.
- If a closed book and an open one lose a point between them, the open one is held. Say the closed
  one withdraws a station that the open one has just begun to use, or corrects a benchmark that a
  new open one repeats as it was. But a closed book that's waiting holds up no other.
- A number's range is checked before it's rounded, so `400.0000001g` and a distance of
  `-0.0000000001` are bad lines.
- There's no tolerance by default, so 1 mm is enough to list a stake.
- A reading may refer to a point on any line of any book.
- A point that has differing readings is unresolved. Nothing is averaged and neither reading wins.
  A `check` line isn't a reading, so that's the way to measure a point again.
- There are no heights. Positions are on a flat grid, and distances are horizontal grid distances.
- Half a millimeter rounds up. Each coordinate is rounded before the two are compared, and
  positions aren't rounded to millimeters along a chain.
- Lines end with LF or CR LF. A CR in the middle of a line makes it a bad line, even in a comment.
- A point has one stake. Its latest entry in the log counts.
- Point names are case-sensitive, have no spaces or `#`, and are shared by all the books. A book
  can't name a point `north`. An exact repeat of a reading is harmless, but `0g` and `400g`
  count as different angles.
- A point is also unresolved if its station is within 1 mm of its backsight, or a coordinate would
  be beyond 100,000 km. A number beyond that, or an angle over a full turn, is a bad line.
- The tolerance is compared with the exact length of the offset, and "Off by" is rounded. So
  `--tolerance 5` lists a stake that's 1 mm east and 5 mm north, as off by 5 mm. The same goes for
  `--misclosure`, so a check can read `fails: 10 mm N` at the default of 10.
- The stakes that are farthest off are listed first, and the unresolved ones last.
- A file is accepted or held as a whole. So a benchmark's correction in an open book waits while a
  book that repeats it is held, since that book's old copy is still in use. And a closed book's
  corrections wait along with the point that it would lose.
- Only points that were there before a sync are protected. If books that arrive together disagree
  about a new point, they're taken, and it's unresolved.
- While a program has a file open for writing, only appended lines are taken from it. Linux only
  tells this for the user's own files on a local disk.
- A missing book is forgotten once each of its readings and checks has an exact repeat in use, as
  after a rename. Otherwise it stays in use until it's saved as just `end 0`. That can wait like any
  closed book, and the file can be deleted once it has no notice.
- A repeat lets a missing book be forgotten if it's both in another book's file and in the version
  of it that's in use. So two missing books can't stand in for each other. One repeat is enough,
  however often the missing book had that entry.
- A missing book doesn't look half-synced while its repeats are in a held book, so a closed book
  doesn't wait for it. If that has another reading of one of the missing book's points, the point is
  unresolved, as it would be if the book were there.
- A missing book has no say in which other books are taken, except that closed ones can wait for it
  while it looks half-synced.
- The log has a line of its own for a book's checks, as in `mon.book: checks: 1 appended (BM3)`. If
  a point loses one check and gains another, that's a correction.
- A notice's cause still holds if what it says would be so, even if the point would have other
  faults too. Two books with the same readings of a point agree, and a disputed point is on no loop.
- For its own notice, a held book with an unfinished last line is supposed taken, along with the
  books that look whole. So it isn't told to wait "for the other held books" when there are none.
- A notice only says which `end N` to add if the file's last line is whole, and isn't an `end` line.
- Hidden files and whatever is in a subfolder are ignored, and `.book` may be in capitals. A folder,
  a link or a pipe with a book's name is reported, and not read, so it looks half-synced.
- A link or a pipe that's named like a copy of the stake log gets a copy's notice, but a folder
  doesn't. `Stakes.txt` is a copy, unless the disk ignores capitals and so makes it the log itself.
- The watcher looks at the files after a 200 ms pause in a sync, or 2 s at the most, and every 30 s
  in any case. If it can't watch the folder or save the lists, it logs that and tries every 2 s.
- Only one watcher can use an OUT. It stops at its next look if OUT is removed, or another folder
  takes its name. It won't start if `accepted.dat` can't be read back. OUT may be SITE, or inside
  it. A list isn't saved through a link, which could lead to a book, so a link with its name makes
  the save fail.
- The export is saved after the lists, so it stays as it was if one of them can't be saved. Like a
  list, it's left alone if it's already right, so that it isn't synced again.
- The export can't have a name that would break rule 7 or 14. In SITE it can't have that of a book,
  the stake log or a copy of it, and in OUT it can't have that of a list or `accepted.dat`. Capitals
  don't help, since a stick or a tablet may ignore them. Such a FILE counts as one that can't be
  saved, so the lists still are. Any other folder may have those names, even if it's another site's.
- If FILE is a link, the link itself is replaced, since it could lead to a book. So a link to the
  stick doesn't get the export there. A link to a folder makes the save fail, as a folder does,
  unless it's in OUT and leads out of it. Such a link is replaced.
- A limit: `end N` has no checksum. So a sync that overwrites a closed book in place goes unseen if
  it dies leaving new lines above old ones that are all valid and add up to the old count. So does
  one that's still running, if it's another user's or another machine's. Truncating or renaming
  syncs, which are the usual kinds, can't leave that.
- A limit: `accepted.dat` has no checksum. Damage that leaves it readable isn't noticed, and a held
  or missing book is then used with the damaged values.
- A limit on rule 5: a stake log that's cut off just after a `pulled` line looks like an appended
  pull, unless that stake's earlier entries have changed too. So the stake is off the list until the
  `placed` line below it arrives. One that's cut off just after an inserted `placed` line looks like
  a correction of the next one.
- A limit on rule 12: checks are counted by their point, so one that's replaced by another of the
  same point is a correction. If a check is inserted above an older one of the same point, and the
  book is cut off between them, the older one is off the list until it arrives.

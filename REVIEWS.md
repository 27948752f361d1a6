# Reviews

## 2027-01-07, at f7fcaef
Four bugs: one stall, and three to do with links. None gave a wrong coordinate.

### What was tried
All of it was on the built program.
- 3,000 random sites of 14 syncs each, with corrected, moved, repeated, renamed, closed, missing and
  cut-off books, against a separate model. The points, the stakes that are off, the export, the
  count of checks to look into and the books that had to be held or taken all agreed.
- About 50 names and paths for the export, odd numbers, angles and book names, and many links.
- A running watcher, with a book held open, SITE swapped, removed and relinked, the stick's folder
  coming and going, a second watcher, and OUT renamed. 199 runs that were sent a kill at a random
  moment left no half list or half export.
- Sites of 10,000 and 100,000 points, and the limits that README.md and NOTES.md name.

No real memory stick, full disk or user without root's rights was tried.

### Bugs, worst first
**1. Dropping one unused benchmark makes a sync take over a minute, in place of a second.** A closed
control book corrects 500 benchmarks, each day's open book corrects its own copy, and the control
book also drops `OLD`, which nothing uses.
```sh
books() {
  for i in $(seq 500); do
    echo "known BM$i ${i}000.$1 0" | tee site/d$i.book
    seq 200 | sed "s/.*/shot P${i}_& BM$i north 0g &/" >> site/d$i.book
  done > site/control.book
}
mkdir site; touch site/stakes.txt
books 000; printf 'known OLD 5 5\nend 501\n' >> site/control.book
stakewatch site out --once
books 007; echo 'end 500' >> site/control.book
time stakewatch site out --once
```
- *Right:* a few seconds. README.md gives 1 to 5 for this size when every book changes. No book is
  held here, no station is lost, and there's nothing to guess. If `OLD` stays, it takes under 1 s.
- *Seen:* the right answer after 77 s. With a stake on every point and other work on the machine it
  took 97 s, and 95 s when `OLD` stayed but one day's book wasn't corrected. At 100 books of 100
  points it's 1.5 s against 0.1 s.

The rest start from this site, where B is 20 mm off:
```sh
mkdir site stick out
printf 'known A 0 0\nshot B A north 100g 10.020\n' > site/mon.book
echo 'placed B 10 0' > site/stakes.txt
```

**2. A folder that's reached by a link in OUT is refused, for the export and for SITE.**
```sh
ln -s ../stick out/usb;   stakewatch site out --once --export out/usb/a.csv
ln -s ../site out/synced; stakewatch out/synced out --once
```
- *Right:* the first leaves `B,10.020,0.000` in stick/a.csv, since the ticket and README.md allow
  any folder that exists. The same link works in SITE or beside OUT. The second prints the list, as
  it does when `out/synced` is a real folder. Anyone whose OUT is `.`, with a link there to the
  synced folder or the stick, meets this.
- *Seen:* both exit with 1 and "access is denied", after advice to edit package.stet. The first
  saves no export, and the second no lists.

**3. A FILE that can't be saved can stop the lists from being saved.** Here FILE is a folder by
mistake, and SITE is a link in that folder to somewhere else.
```sh
mkdir job; cd job; ln -s ../site synced
stakewatch synced lists --once --export .
```
- *Right:* the lists are saved, and standard error names FILE, as the ticket says and as happens
  with `../site` for SITE. Without `--export` the same command works.
- *Seen:* exit 1 with `"synced": access is denied`, and no list is saved. It's the same if OUT is
  the link.

**4. A link in OUT to a folder is replaced by the export.**
```sh
ln -s ../stick out/drive; stakewatch site out --once --export out/drive
```
- *Right:* exit 1, with the link left alone. NOTES.md says "A link to a folder makes the save fail",
  and it does beside OUT.
- *Seen:* exit 0. The link is gone, a plain file has its name, and the stick has no export.

### Gaps for the owner to decide
Each was seen, follows from what README.md or NOTES.md says, and could cost a visit or a file.
- **An old copy of a book can take over.** Say a sync leaves `mon (conflicted copy).book` with B at
  10.000. It's held. But if mon.book is then missing for one look, that counts as a rename. The list
  says `0 of 1` with no notice, the exit code is 0, and the export is empty. When mon.book is back,
  it's the one that's held, with a notice, and B stays off the list.
- **The export doesn't show that it's out of date.** While a book with a corrected benchmark is
  held, FILE has the old coordinates and no warning, and may be all that reaches the tablet. If
  `checks.txt` can't be saved, `return-visit.txt` has the new coordinates and FILE keeps the old.
- **The export can overwrite another site's files.** `--export other/stakes.txt` replaced that
  site's stake log and exited with 0. Naming another OUT's `accepted.dat` stops its next run.
- **The export can miss the stick with no error,** if FILE is a link, or the stick's mount point is
  left as an empty folder.
- **A cut-off stake log can drop a stake with no notice,** if it ends just after a `pulled` line, or
  after an inserted `placed` line. NOTES.md gives this limit, but rule 5 says "never".
- **A book that hasn't begun to arrive isn't waited for.** A point that's moving there from a closed
  book is withdrawn, and its stake is listed as unresolved and leaves the export.
- **Nothing has a checksum.** One changed bit in `accepted.dat` moved a missing book's B to 14.315,
  under just the usual notice. A closed book that's partly overwritten in place is taken as whole.
- **Already accepted:** a failed check leaves the list while it's moving from a closed book to a
  cut-off one, or if a book is cut off just after a check of the same point that was inserted above
  it. And a closed book doesn't wait for a missing one whose check is repeated in a held book.

# Reviews
Each review describes the program at its commit. Bugs 1, 5, 6 and 7 have since been fixed, and for 8
NOTES.md was corrected. Bugs 2, 3 and 4 are open. The gaps about an old copy of a book, a disputed
stake, a copy of the stake log and a forgotten benchmark are closed.

## 2027-01-07, at f7fcaef
Four bugs: one stall, and three to do with links. None gave a wrong coordinate.

### What was tried
All of it was on the built program.
- 3,000 random sites of 14 syncs each, with corrected, moved, repeated, renamed, closed, missing and
  cut-off books, against a separate model. The points, the stakes that are off, the export, the
  count of checks to look into and the books that had to be held or taken all agreed.
- About 50 names and paths for the export, odd numbers, angles and book names, and many links.
- A running watcher, with a book held open, SITE swapped, removed and relinked, the stick's folder
  coming and going, a second watcher, and OUT renamed. 199 runs that were sent a kill at a random
  moment left no half list or half export.
- Sites of 10,000 and 100,000 points, and the limits that README.md and NOTES.md name.

No real memory stick, full disk or user without root's rights was tried.

### Bugs, worst first
**1. Dropping one unused benchmark makes a sync take over a minute, in place of a second.** A closed
control book corrects 500 benchmarks, each day's open book corrects its own copy, and the control
book also drops `OLD`, which nothing uses.
```sh
books() {
  for i in $(seq 500); do
    echo "known BM$i ${i}000.$1 0" | tee site/d$i.book
    seq 200 | sed "s/.*/shot P${i}_& BM$i north 0g &/" >> site/d$i.book
  done > site/control.book
}
mkdir site; touch site/stakes.txt
books 000; printf 'known OLD 5 5\nend 501\n' >> site/control.book
stakewatch site out --once
books 007; echo 'end 500' >> site/control.book
time stakewatch site out --once
```
- *Right:* a few seconds. README.md gives 1 to 5 for this size when every book changes. No book is
  held here, no station is lost, and there's nothing to guess. If `OLD` stays, it takes under 1 s.
- *Seen:* the right answer after 77 s. With a stake on every point and other work on the machine it
  took 97 s, and 95 s when `OLD` stayed but one day's book wasn't corrected. At 100 books of 100
  points it's 1.5 s against 0.1 s.

The rest start from this site, where B is 20 mm off:
```sh
mkdir site stick out
printf 'known A 0 0\nshot B A north 100g 10.020\n' > site/mon.book
echo 'placed B 10 0' > site/stakes.txt
```

**2. A folder that's reached by a link in OUT is refused, for the export and for SITE.**
```sh
ln -s ../stick out/usb;   stakewatch site out --once --export out/usb/a.csv
ln -s ../site out/synced; stakewatch out/synced out --once
```
- *Right:* the first leaves `B,10.020,0.000` in stick/a.csv, since the ticket and README.md allow
  any folder that exists. The same link works in SITE or beside OUT. The second prints the list, as
  it does when `out/synced` is a real folder. Anyone whose OUT is `.`, with a link there to the
  synced folder or the stick, meets this.
- *Seen:* both exit with 1 and "access is denied", after advice to edit package.stet. The first
  saves no export, and the second no lists.

**3. A FILE that can't be saved can stop the lists from being saved.** Here FILE is a folder by
mistake, and SITE is a link in that folder to somewhere else.
```sh
mkdir job; cd job; ln -s ../site synced
stakewatch synced lists --once --export .
```
- *Right:* the lists are saved, and standard error names FILE, as the ticket says and as happens
  with `../site` for SITE. Without `--export` the same command works.
- *Seen:* exit 1 with `"synced": access is denied`, and no list is saved. It's the same if OUT is
  the link.

**4. A link in OUT to a folder is replaced by the export.**
```sh
ln -s ../stick out/drive; stakewatch site out --once --export out/drive
```
- *Right:* exit 1, with the link left alone. NOTES.md says "A link to a folder makes the save fail",
  and it does beside OUT.
- *Seen:* exit 0. The link is gone, a plain file has its name, and the stick has no export.

### Gaps for the owner to decide
Each was seen, follows from what README.md or NOTES.md says, and could cost a visit or a file.
- **An old copy of a book can take over.** Say a sync leaves `mon (conflicted copy).book` with B at
  10.000. It's held. But if mon.book is then missing for one look, that counts as a rename. The list
  says `0 of 1` with no notice, the exit code is 0, and the export is empty. When mon.book is back,
  it's the one that's held, with a notice, and B stays off the list.
- **The export doesn't show that it's out of date.** While a book with a corrected benchmark is
  held, FILE has the old coordinates and no warning, and may be all that reaches the tablet. If
  `checks.txt` can't be saved, `return-visit.txt` has the new coordinates and FILE keeps the old.
- **The export can overwrite another site's files.** `--export other/stakes.txt` replaced that
  site's stake log and exited with 0. Naming another OUT's `accepted.dat` stops its next run.
- **The export can miss the stick with no error,** if FILE is a link, or the stick's mount point is
  left as an empty folder.
- **A cut-off stake log can drop a stake with no notice,** if it ends just after a `pulled` line, or
  after an inserted `placed` line. NOTES.md gives this limit, but rule 5 says "never".
- **A book that hasn't begun to arrive isn't waited for.** A point that's moving there from a closed
  book is withdrawn, and its stake is listed as unresolved and leaves the export.
- **Nothing has a checksum.** One changed bit in `accepted.dat` moved a missing book's B to 14.315,
  under just the usual notice. A closed book that's partly overwritten in place is taken as whole.
- **Already accepted:** a failed check leaves the list while it's moving from a closed book to a
  cut-off one, or if a book is cut off just after a check of the same point that was inserted above
  it. And a closed book doesn't wait for a missing one whose check is repeated in a held book.

## 2027-01-07, a second review, at 9475720
Four more bugs: two stalls, and two small breaches of NOTES.md. None gave a wrong coordinate. The
code hasn't changed since the review above, so its bugs are still open.

### What was tried
All of it was on the built program.
- 4,174 random sites whose syncs arrived in pieces, with books late, missing, renamed or cut at any
  byte, for 76,183 looks in all. A second run never changed a list or the export. With no notice,
  they always matched those of a new OUT, and nothing stayed held once the whole sync had arrived.
- 3,000 random mixes of bulk edits at 10,000 points, timed. Five were slow, each with a closed book
  that loses points while others change, as in bugs 1, 5 and 6. Four of them were run again at
  100,000 points, and were stopped after 40 s.
- 3,780 ways to spell SITE, OUT and FILE, with `..`, links, loops and overlong names. The lists were
  always saved. A good FILE was only refused through a link in OUT (bug 2 above) or /proc/self/cwd.
- A running watcher under `nohup`, beside a flood of other files, with a book opened for writing
  25 million times, and over 400 appends. It kept up, and its memory stayed under 4 MB.
- Names in Latin-1, a limit on file size, and `accepted.dat` cut at every byte, which was refused.

Still untried: a real memory stick, a full disk, and a user without root's rights.

### Bugs, worst first
In 5 and 6 the answer is right in the end. Unlike bug 1, each has just one changed open book, and
that one is held. README.md says that a held book adds about 0.1 s, and there's nothing to guess.

**5. A backup copy of a large book makes a sync take three minutes.** The surveyor copies a book,
and then corrects its benchmark, deletes half its shots and closes it.
```sh
book() { echo "known BM $1 0"; seq $2 | sed 's/.*/shot P& BM north 0g &/'; }
mkdir site; touch site/stakes.txt
book 0.000 40000 > site/mon.book
stakewatch site out --once
cp site/mon.book site/backup.book
{ book 0.007 20000; echo 'end 20001'; } > site/mon.book
time stakewatch site out --once
```
- *Right:* under a second, with a notice for backup.book. Without the copy it takes 0.08 s.
- *Seen:* 172 s. A book of 20,000 shots takes 43 s, and one of 10,000 takes 7 s.

**6. One typo in a book that others are merged into makes a sync take minutes.** Twenty closed books
hand their shots to an open one, in which an old line now has its station as its backsight.
```sh
shots() { seq 200 | sed "s/.*/shot P$1_& BM$1 north 0g &/"; }
mkdir site; touch site/stakes.txt
for i in $(seq 500); do { echo "known BM$i ${i}000 0"; shots $i; } > site/d$i.book; done
stakewatch site out --once
for i in $(seq 20); do
  shots $i >> site/d21.book; printf "known BM$i ${i}000 0\nend 1\n" > site/d$i.book
done
sed -i 's/P21_1 BM21 north/P21_1 BM21 BM21/' site/d21.book
time stakewatch site out --once
```
- *Right:* 1 to 5 s at the most, as README.md gives for this size. Without the typo it takes 0.3 s.
- *Seen:* 151 s, and 39 s when just five books are merged.

Each of the rest starts from the small site in the review above, after one run of
`stakewatch site out --once`.

**7. A book that's cut off inside a comment gets the advice to close it.**
```sh
printf 'known A 0 0\n# second se' > site/mon.book; stakewatch site out --once
```
- *Right:* the notice gives no count. NOTES.md says "A notice only says which `end N` to add if the
  file's last line is whole", and that a comment with no line break is an unfinished last line.
- *Seen:* "If it's complete, add the last line `end 1`", and nothing about the unfinished line.
  Adding that on a new line withdraws B. Adding it with `echo >>` only lengthens the comment.

**8. A subfolder with a book's name isn't ignored, and keeps closed books waiting.**
```sh
mkdir site/old.book; printf 'known A 0 0\nend 1\n' > site/mon.book; stakewatch site out --once
```
- *Right:* mon.book is taken, with no notice. NOTES.md says "Subfolders and hidden files are
  ignored", and only names links and pipes as being reported.
- *Seen:* exit 3, with "old.book: it can't be read: it's a folder", and mon.book "waits for
  old.book" until the folder is renamed. A test has such a folder in its list of files that get a
  notice, so it may be NOTES.md that should change.

### Gaps for the owner to decide
Each was seen, and follows from what README.md or NOTES.md says.
- **A disputed stake can pass as right.** Say mon.book and tue.book have the same points and
  disagree about B, so B is unresolved. If mon.book is missing for one look, tue.book wins, and the
  list says `0 of 1` with no notice. When mon.book is back it's held, and B stays off the list.
- **A conflicted copy of the stake log is ignored with no notice.** A stake that's only in
  `stakes (conflicted copy).txt` is never listed, however far off it is. A book's copy is reported
  if it disagrees.
- **If OUT is in SITE, a sync that deletes extra files takes the watcher's memory.** With `site/out`
  removed and the files cut short, `--once` said `0 of 0` and exited with 0, though B was off.
- **A point that moves to a book with a mistake in it is withdrawn.** The closed book that it left
  doesn't wait for the held one. Its stake is listed as "in no field book" and leaves the export.
  That's 4,000 points in bug 6.
- **One forgotten copy of a benchmark slows every update.** With 499 of 500 books corrected, at
  100,000 points, each update took 23 s, even for one new line in the stake log.
- **`pulled B#2` pulls B,** with no notice, since `#` starts a comment even inside a word.

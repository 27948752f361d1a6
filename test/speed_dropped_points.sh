#!/bin/sh
# Runs the built program, $PROGRAM, on a closed book of 100,000 shots that corrects its benchmark
# and drops half of them, while 500 open books correct it too. It tries each shape of survey with
# each fate of the dropped shots, in one book and in 500. Every update has to be right, and quick.
set -eu
. "$(dirname "$0")/helpers.sh"

# shots FIRST LAST: prints those shots, from one station, from one each, or along a traverse.
shots() {
  awk -v shape=$shape -v first="$1" -v last="$2" 'BEGIN {
    for (i = first; i <= last; i++) {
      station = "BM"
      if (shape == "pairs" && i > 50000) station = "P" i - 50000
      if (shape == "traverse" && i > 1) station = "P" i - 1
      print "shot P" i, station, "north 0g 1"
    }
  }'
}

# deal NAME COUNT TOP: shares its input's 50,000 lines among that many books, each below that line.
deal() {
  awk -v name="$1" -v count="$2" -v top="$3" '{
    number = int((NR - 1) * count / 50000) + 1
    if (number != last) {
      close(book)
      book = "site/" name number ".book"
      line = top
      gsub("%", number, line)
      print line > book
    }
    last = number
    print > book
  }'
}

# fill NAME LINE: writes 500 books that have just that line.
fill() { yes '' | head -n 50000 | deal "$1" 500 "$2"; }

# expect_update PLACED HELD: checks how many shots have a position, and how many books are held.
expect_update() {
  rm -rf out
  cp -R accepted out
  echo "$shape, $fate, in $count"
  update $(($2 > 0 ? 3 : 0))
  expect_lines "$1" '^P[0-9]*  *0.007 ' out/points.txt
  expect_lines "$2" '^  ' list
}

for shape in fan pairs traverse; do
  rm -rf site accepted
  mkdir site
  touch site/stakes.txt
  { printf 'known BM 0 0\nknown OLD 5 5\n'; shots 1 100000; } > site/mon.book
  fill day 'known BM 0 0'
  fill mark 'known M% 9 9'
  run 0 site accepted --once

  # No other book has OLD, so a point is always lost.
  { echo 'known BM 0.007 0'; shots 1 50000; echo 'end 50001'; } > site/mon.book
  fill day 'known BM 0.007 0'
  shots 50001 100000 > dropped
  for count in 1 500; do
    for fate in moved stale twice astray typo; do
      rm -f site/new*.book
      case $fate in
        moved)
          deal new $count '' < dropped
          expect_update 100000 0 ;;
        stale)
          deal new $count 'known BM 0 0' < dropped
          expect_update 50000 $count ;;
        twice)
          deal new $count 'known BM 0 0' < dropped
          deal new-copy 1 'known BM 0 0' < dropped
          expect_update 50000 $((count + 1)) ;;
        astray)
          awk '{ $4 = "X" NR; print }' dropped | deal new $count ''
          expect_update 50000 0 ;;
        typo)
          deal mark $count 'shot M% P1 P1 0g 1' < dropped
          expect_update 50000 $count
          fill mark 'known M% 9 9' ;;
      esac
    done
  done
done

# The traverse is measured again from its far end, so each of 500 books needs the next. Two of the
# last few contradict each other, and only the points beyond them can be saved.
fate=reversed
awk '{ print "shot", $2, NR < 50000 ? "P" 50001 + NR : "BM", "north 0g 1" }' dropped |
  deal new 500 ''
echo 'known M1 9 9' >> site/new490.book
{ echo 'known M1 7 7'; cat site/new495.book; } > site/mark1.book
rm site/new495.book
expect_update 51000 1

#!/bin/sh
# Runs the built program, $PROGRAM, on 100,000 shots in 500 closed books that repeat a benchmark.
# It's corrected in them all, and the sync stops partway through one.
set -eu
. "$(dirname "$0")/helpers.sh"

# write_books EAST
write_books() {
  awk -v east="$1" 'BEGIN {
    for (day = 0; day < 500; day++) {
      book = sprintf("site/%03d.book", day)
      print "known BM", east, 0 > book
      for (i = 0; i < 200; i++) print "shot P" day "-" i, "BM north", i "g", day + 1 > book
      print "end 201" > book
      close(book)
    }
  }'
}

mkdir site
echo 'placed BM 0 0' > site/stakes.txt
write_books 0
update 0
cp out/points.txt before

write_books 0.050
truncate -s 1000 site/250.book
update 3
expect_lines 499 'so it waits for 250.book$' out/points.txt
sed '1,/^$/d' out/points.txt | cmp - before

write_books 0.050
update 0
grep -q '^BM  *50 mm  W ' list

#!/bin/sh
# Runs the built program, $PROGRAM, on a site far larger than a real one: a single traverse of
# 100,000 stations in 500 books, with a stake at each station.
set -eu

# expect_list CODE COUNT: runs the program, and checks its exit code and how many stakes it lists.
expect_list() {
  status=0
  "$PROGRAM" site out --once > list 2> log || status=$?
  if [ $status != "$1" ] || ! grep -qx "Stakes to revisit: $2 of 100000" list; then
    echo "expected exit code $1 and $2 stakes, but got $status and:"
    head -n 5 list log
    exit 1
  fi
}

mkdir site
printf 'known P0 300000 6300000\nshot P1 P0 north 100g 2\n' > site/control.book

# The books' names sort in the opposite order to the traverse.
awk 'BEGIN {
  for (i = 1; i <= 100000; i++) {
    book = sprintf("site/%03d.book", 499 - int((i - 1) / 200))
    if (i > 1) print "shot P" i, "P" i - 1, "P" i - 2, "200g 2" > book
    if (i % 200 == 0) close(book)
    print "placed P" i, 300000 + 2 * i, 6300000 > "site/stakes.txt"
  }
}'
expect_list 0 0

printf 'known P0 300000 6300000\nshot P1 P0 north 100g 2.003\n' > site/control.book
expect_list 0 100000
test "$(grep -c ' 3 mm  W ' list)" = 100000

# Every book changes, and one of them would turn the whole traverse into a loop.
for book in site/[0-9]*.book; do echo "known $book 0 0" >> "$book"; done
printf 'shot P0 P100000 north 0g 1\nshot P1 P0 north 100g 2\n' > site/control.book
expect_list 3 100000
test "$(grep -c ' 3 mm  W ' list)" = 100000
test "$(grep -c '^site/' out/points.txt)" = 500

echo 'end 2' >> site/control.book
expect_list 0 100000
test "$(grep -c 'the chain loops' list)" = 100000

rm site/*.book
expect_list 3 100000
test "$(grep -c "it's missing" list)" = 501

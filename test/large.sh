#!/bin/sh
# Runs the built program, $PROGRAM, on a site far larger than a real one: a single traverse of
# 100,000 stations in 500 books, with a stake at each station.
set -eu

# expect_list CODE COUNT: runs the program, and checks its exit code and how many stakes it lists.
expect_list() {
  status=0
  "$PROGRAM" site out --once > list 2> log || status=$?
  if [ $status != "$1" ] || ! grep -qx "Stakes to revisit: $2 of 100000" list; then
    echo "expected exit code $1 and $2 stakes, but got $status and:"
    head -n 5 list log
    exit 1
  fi
}

mkdir site
printf 'known P0 300000 6300000\nshot P1 P0 north 100g 2\n' > site/control.book

# The books' names sort in the opposite order to the traverse.
awk 'BEGIN {
  for (i = 1; i <= 100000; i++) {
    book = sprintf("site/%03d.book", 499 - int((i - 1) / 200))
    if (i > 1) print "shot P" i, "P" i - 1, "P" i - 2, "200g 2" > book
    if (i % 200 == 0) close(book)
    print "placed P" i, 300000 + 2 * i, 6300000 > "site/stakes.txt"
  }
}'
expect_list 0 0

printf 'known P0 300000 6300000\nshot P1 P0 north 100g 2.003\n' > site/control.book
expect_list 0 100000
test "$(grep -c ' 3 mm  W ' list)" = 100000

"$PROGRAM" site out --once --export restake.csv | cmp - list
awk 'NR > 3 { print $1 "," $(NF - 1) "," $NF }' list | cmp - restake.csv

# Every book changes, and one of them would turn the whole traverse into a loop.
for book in site/[0-9]*.book; do echo "known $book 0 0" >> "$book"; done
printf 'shot P0 P100000 north 0g 1\nshot P1 P0 north 100g 2\n' > site/control.book
expect_list 3 100000
test "$(grep -c ' 3 mm  W ' list)" = 100000
test "$(grep -c '^site/' out/points.txt)" = 500

# Each book repeats a benchmark, and shares a mark with the next, so none can be corrected alone.
marks() {
  sed -i '/^known [BM]/d' site/[0-9]*.book
  awk -v east="$1" 'BEGIN {
    for (i = 0; i < 500; i++) {
      book = sprintf("site/%03d.book", i)
      printf "known BM %s 0\nknown M%d %s 0\nknown M%d %s 0\n", east, i, east, i + 1, east >> book
      close(book)
    }
  }'
}
marks 1
expect_list 3 100000
marks 2
echo 'known BM 3 0' > site/0.book
echo 'known M250 3 0' > site/250b.book
printf 'known BM 1 0\nknown P7 0 0\n' > site/00.book
expect_list 3 100000
test "$(grep -c 'may be half-synced' list)" = 4
test "$(grep -Ec '^(BM|M[0-9]+) +2.000 ' out/points.txt)" = 502
rm site/0.book site/00.book site/250b.book

echo 'end 2' >> site/control.book
expect_list 0 100000
test "$(grep -c 'the chain loops' list)" = 100000

rm site/*.book
expect_list 3 100000
test "$(grep -c "it's missing" list)" = 501

#!/bin/sh
# Runs the built program, $PROGRAM, on a site far larger than a real one: a single traverse of
# 100,000 stations in 500 books, with a stake at each station.
set -eu
. "$(dirname "$0")/helpers.sh"
time_limit=0

# expect_list CODE COUNT: runs the program, and checks its exit code and how many stakes it lists.
expect_list() {
  update "$1"
  expect_lines 1 "^Stakes to revisit: $2 of 100000\$" list
}

write_traverse backward 0
expect_list 0 0

printf 'known P0 300000 6300000\nshot P1 P0 north 100g 2.003\n' > site/control.book
expect_list 0 100000
expect_lines 100000 ' 3 mm  W ' list

mv list plain-list
run 0 site out --once --export restake.csv
cmp list plain-list
awk 'NR > 3 { print $1 "," $(NF - 1) "," $NF }' list | cmp - restake.csv

# Every book changes, and one of them would turn the whole traverse into a loop.
for book in site/[0-9]*.book; do echo "known $book 0 0" >> "$book"; done
printf 'shot P0 P100000 north 0g 1\nshot P1 P0 north 100g 2\n' > site/control.book
expect_list 3 100000
expect_lines 100000 ' 3 mm  W ' list
expect_lines 500 '^site/' out/points.txt

# Each book repeats a benchmark, and shares a mark with the next, so none can be corrected alone.
marks() {
  sed -i '/^known [BM]/d' site/[0-9]*.book
  awk -v east="$1" 'BEGIN {
    for (i = 0; i < 500; i++) {
      book = sprintf("site/%03d.book", i)
      printf "known BM %s 0\nknown M%d %s 0\nknown M%d %s 0\n", east, i, east, i + 1, east >> book
      close(book)
    }
  }'
}
marks 1
expect_list 3 100000
marks 2
echo 'known BM 3 0' > site/0.book
echo 'known M250 3 0' > site/250b.book
printf 'known BM 1 0\nknown P7 0 0\n' > site/00.book
expect_list 3 100000
expect_lines 4 'may be half-synced' list
expect_lines 502 '^\(BM\|M[0-9][0-9]*\)  *2.000 ' out/points.txt
rm site/0.book site/00.book site/250b.book

echo 'end 2' >> site/control.book
expect_list 0 100000
expect_lines 100000 'the chain loops' list

rm site/*.book
expect_list 3 100000
expect_lines 501 "it's missing" list

#!/bin/sh
# Runs the built program, $PROGRAM, on a single traverse of 100,000 stations in 500 books, with a
# stake at each station and a failed check at every tenth.
set -eu

# expect_all_in_doubt CODE: runs the program, and checks its exit code and its three lists.
expect_all_in_doubt() {
  status=0
  timeout 20 "$PROGRAM" site out --once > list 2> log || status=$?
  test $status = "$1"
  grep -qx 'Checks to look into: 10000 of 10000' list
  test "$(grep -c 'fails: 50 mm E$' out/checks.txt)" = 10000
  test "$(grep -c '^P[0-9]*  *the check of ' list)" = 100000

  # Every chain passes through P1, which is a suspect of the first check.
  test "$(grep -c 'in doubt: the check of P10 from P8$' out/points.txt)" = 100000
}

mkdir site
printf 'known P0 300000 6300000\nshot P1 P0 north 100g 2\n' > site/control.book
awk 'BEGIN {
  for (i = 1; i <= 100000; i++) {
    book = sprintf("site/%03d.book", int((i - 1) / 200))
    if (i > 1) print "shot P" i, "P" i - 1, "P" i - 2, "200g 2" > book
    if (i % 10 == 0) print "check P" i, "P" i - 2, "north 100g 4.050" > book
    if (i % 200 == 0) close(book)
    print "placed P" i, 300000 + 2 * i, 6300000 > "site/stakes.txt"
  }
}'
expect_all_in_doubt 4

# Every book is renamed, while a new one is held. So each old name waits for its checks' repeats.
for book in site/[0-9]*.book; do mv "$book" "${book%.book}b.book"; done
echo 'known P7 0 0' > site/250c.book
expect_all_in_doubt 3
test "$(grep -c '^  ' list)" = 1

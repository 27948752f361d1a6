#!/bin/sh
# Runs the built program, $PROGRAM, on a single traverse of 100,000 stations in 500 books, with a
# stake at each station and a failed check at every tenth.
set -eu
. "$(dirname "$0")/helpers.sh"

# expect_all_in_doubt CODE: runs the program, and checks its exit code and its three lists.
expect_all_in_doubt() {
  update "$1"
  grep -qx 'Checks to look into: 10000 of 10000' list
  expect_lines 10000 'fails: 50 mm E$' out/checks.txt
  expect_lines 100000 '^P[0-9]*  *the check of ' list

  # Every chain passes through P1, which is a suspect of the first check.
  expect_lines 100000 'in doubt: the check of P10 from P8$' out/points.txt
}

write_traverse forward 10
expect_all_in_doubt 4

# Every book is renamed, while a new one is held. So each old name waits for its checks' repeats.
for book in site/[0-9]*.book; do mv "$book" "${book%.book}b.book"; done
echo 'known P7 0 0' > site/250c.book
expect_all_in_doubt 3
expect_lines 1 '^  ' list

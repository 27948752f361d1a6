#!/bin/sh
# Runs the built program, $PROGRAM, on a closed control book that puts a backsight on its station.
# That loses every shot from there, and none of the week's new books can save them.
set -eu
. "$(dirname "$0")/helpers.sh"
time_limit=30

mkdir site
echo 'placed P1 0 0' > site/stakes.txt
printf 'known S 0 0\nknown B 0 10\nend 2\n' > site/control.book
awk 'BEGIN { for (i = 1; i <= 3000; i++) print "shot P" i, "S B", i % 400 "g", i }' > site/fan.book
update 0

printf 'known S 0 0\nknown B 0 0\nend 2\n' > site/control.book
for day in 1 2 3 4 5 6 7; do
  printf 'known S 0 0\nshot Q%s S north 0g 1\n' $day > site/day$day.book
done
update 0
expect_lines 3000 'within 1 mm of its backsight' out/points.txt
expect_lines 7 '^Q. *0.000 *1.000$' out/points.txt

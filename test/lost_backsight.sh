#!/bin/sh
# Runs the built program, $PROGRAM, on a closed control book that puts a backsight on its station.
# That loses every shot from there, and none of the week's new books can save them.
set -eu

mkdir site
echo 'placed P1 0 0' > site/stakes.txt
printf 'known S 0 0\nknown B 0 10\nend 2\n' > site/control.book
awk 'BEGIN { for (i = 1; i <= 3000; i++) print "shot P" i, "S B", i % 400 "g", i }' > site/fan.book
"$PROGRAM" site out --once > list 2> log

printf 'known S 0 0\nknown B 0 0\nend 2\n' > site/control.book
for day in 1 2 3 4 5 6 7; do
  printf 'known S 0 0\nshot Q%s S north 0g 1\n' $day > site/day$day.book
done
timeout 30 "$PROGRAM" site out --once > list 2> log
test "$(grep -c 'within 1 mm of its backsight' out/points.txt)" = 3000
test "$(grep -c '^Q. *0.000 *1.000$' out/points.txt)" = 7

#!/bin/sh
# Tests the built program, $PROGRAM, with real files. It runs in an empty folder.
set -eu

mkdir site
printf 'known A 100 200\nshot B A north 100g 10.02\n' > site/mon.book
echo 'placed B 110 200' > site/stakes.txt
"$PROGRAM" site out --once | grep -q '^B  *20 mm  W '

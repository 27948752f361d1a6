#!/bin/sh
# Tests --export in the built program, $PROGRAM, with real folders and links, and under the limits
# in package.stet.
set -eu
. "$(dirname "$0")/helpers.sh"

exported() { test "$(cat "$1" 2> /dev/null)" = "B,$2,200.000"; }
book() { printf 'known A 100 200\nshot B A north 100g %s\n' "$1" > site/mon.book; }

# export_to CODE FILE: runs the program once, and checks its exit code.
export_to() { run "$1" --export "$2" synced out --once; }

mkdir site
ln -s site synced
book 10.020
echo 'placed B 110 200' > site/stakes.txt
cp site/mon.book before

for file in out/a.csv site/a.csv synced/b.csv a.book "$PWD/día 2"; do
  export_to 0 "$file"
  exported "$file" 110.020
done
cp list first-list

# A link to a book is replaced, and the book isn't.
for file in site/link.csv out/link.csv link.csv; do
  ln -s "$PWD/site/mon.book" $file
  export_to 0 $file
  exported $file 110.020
done

mkfifo pipe
for file in site/mon.book synced/new.book out/points.txt out/ synced pipe before/a unplugged/a; do
  rm out/return-visit.txt
  export_to 1 $file
  test ! -s list
  grep -qF $file log
  cmp first-list out/return-visit.txt
done
cmp before site/mon.book
test ! -e site/new.book

# The stick is plugged in after the watcher has started, and later swapped for another.
start_watcher --export stick/a.csv
wait_for grep -q "stick/a.csv can't be saved" watcher.log
mkdir stick
wait_for exported stick/a.csv 110.020
mv stick old-stick
mkdir stick
book 10.030
wait_for exported stick/a.csv 110.030
exported old-stick/a.csv 110.020
test "$(ls -A stick)" = a.csv

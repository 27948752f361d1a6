#!/bin/sh
# Tests the built program, $PROGRAM, with real files, notifications and signals.
set -eu
. "$(dirname "$0")/helpers.sh"

listed() { grep -qs -- "$1" out/return-visit.txt; }
is_current() { ! listed 'out of date'; }
book() { printf 'known A 100 200\nshot B A north 100g %s\nshot C B A 100g 5\nend 3\n' "$1"; }

mkdir site
book 10.000 > site/mon.book
echo 'placed B 110 200' > site/stakes.txt
start_watcher
wait_for listed 'revisit: 0 of 1'
update 1  # A second copy refuses to start.

# A logger keeps the stake log open, and its entries count as they arrive.
exec 3>> site/stakes.txt
echo 'placed C 110 205' >&3
wait_for listed 'revisit: 0 of 2'
exec 3>&-

# A correction arrives under a temporary name, as with rsync.
book 10.020 > site/.mon.book.x1y2
mv site/.mon.book.x1y2 site/mon.book
wait_for listed '^C  *20 mm  W '

# A book is overwritten in place. Partway through, it has a broken chain above its old `end` line.
exec 3<> site/mon.book
printf 'known Z 100 200\n' >&3
wait_for listed "the program that's writing it"
listed '^C  *20 mm  W '
printf 'shot B Z north 100g 10.030\nshot C B Z' >&3
exec 3>&-
wait_for listed '^C  *30 mm  W '

# The watcher is killed, and the book is cut off before it starts again.
kill -KILL $watcher
expect_exit 137
book 10.040 | head -n 2 > site/mon.book
start_watcher
wait_for listed 'half-synced'
listed '^C  *30 mm  W '

# The whole folder goes away, and another takes its place.
mv site old
wait_for listed "the site's folder"
listed '^C  *30 mm  W '
book 10.050 > old/mon.book
cp -R old new
mv new site
wait_for listed '^C  *50 mm  W '

# A named pipe doesn't hang the watcher, and a link isn't followed.
mkfifo site/pipe.book
ln -s ../old/mon.book site/link.book
wait_for listed "pipe.book: it can't be read"
wait_for listed "link.book: it can't be read"
rm site/pipe.book site/link.book
wait_for is_current

kill -TERM $watcher
expect_exit 143

# Without its output folder, the watcher has lost its lock, so it stops.
rm out/return-visit.txt
start_watcher
wait_for test -e out/return-visit.txt
mv out old-out
touch site/mon.book
expect_exit 1

# It also stops if there's a new folder by then, which another site's run may be using.
start_watcher
wait_for test -e out/points.txt
rm -r out
mkdir other
echo 'placed Z 0 0' > other/stakes.txt
run 0 other out --once
touch site/mon.book
sleep 1
cmp list out/return-visit.txt
expect_exit 1

# If the lists are kept in the site's folder, a link there can't have a book overwritten.
cp site/mon.book before
for name in checks.txt points.txt return-visit.txt; do
  rm -f site/checks.txt site/points.txt site/return-visit.txt
  ln -s mon.book site/$name
  run 1 site site --once
  cmp before site/mon.book
done

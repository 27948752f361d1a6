#!/bin/sh
# Runs the built program, $PROGRAM, on a book of 40,000 shots that's copied as a backup, and then
# has its benchmark corrected, half its shots deleted, and is closed.
set -eu
. "$(dirname "$0")/helpers.sh"

# book EAST SHOTS
book() { echo "known BM $1 0"; seq "$2" | sed 's/.*/shot P& BM north 0g &/'; }

mkdir site
touch site/stakes.txt
book 0.000 40000 > site/mon.book
update 0

cp site/mon.book site/backup.book
{ book 0.007 20000; echo 'end 20001'; } > site/mon.book
update 3
grep -q '^  backup.book: .*(BM has different readings in backup.book and mon.book)' list
expect_lines 20000 '^P[0-9]* *0.007 ' out/points.txt

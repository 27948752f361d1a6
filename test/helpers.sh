# The scripts here source this. Each starts in an empty folder, with the built program in $PROGRAM.

# A run fails if it takes more seconds than this. With 0, it has no limit.
time_limit=20

# fail MESSAGE: ends the script, and shows what the program last said.
fail() {
  echo "$1"
  for file in list log watcher.log out/return-visit.txt; do
    if [ -f $file ]; then echo "$file:"; head -n 20 $file; fi
  done
  exit 1
}

# run CODE ARGUMENT...: runs the program, and checks its exit code. It prints to list and log.
run() {
  expected_status=$1
  shift
  status=0
  timeout $time_limit "$PROGRAM" "$@" > list 2> log || status=$?
  if [ $status = 124 ]; then fail "$*: took over $time_limit seconds"; fi
  if [ $status != "$expected_status" ]; then
    fail "$*: expected exit code $expected_status, but got $status"
  fi
}

# update CODE: does that for one update of site and out.
update() { run "$1" site out --once; }

# expect_lines COUNT PATTERN FILE: checks how many of the file's lines match.
expect_lines() {
  found=$(grep -c -- "$2" "$3" || :)
  if [ "$found" != "$1" ]; then fail "$3: expected $1 lines like '$2', but got $found"; fi
}

# start_watcher [OPTION...]: leaves the program watching site, until the script ends.
start_watcher() {
  "$PROGRAM" site out "$@" 2>> watcher.log &
  watcher=$!
  trap 'kill $watcher 2> /dev/null || :' EXIT
}

# expect_exit CODE: waits for the watcher to end.
expect_exit() {
  status=0
  wait $watcher || status=$?
  trap - EXIT
  if [ $status != "$1" ]; then fail "expected the watcher to exit with $1, but got $status"; fi
}

# wait_for TEST...: waits up to 20 seconds for the test to pass. That's less than the watcher's
# polling interval, so a change has to be noticed by its notification.
wait_for() {
  for _ in $(seq 200); do
    if "$@"; then return; fi
    sleep 0.1
  done
  fail "still not true: $*"
}

# write_traverse ORDER STEP: makes a site with a single traverse of 100,000 stations in 500 books,
# and a stake at each station. The books' names sort forward or backward along it. Unless STEP is 0,
# there's a check that misses by 50 mm after each run of that many stations.
write_traverse() {
  mkdir site
  printf 'known P0 300000 6300000\nshot P1 P0 north 100g 2\n' > site/control.book
  awk -v order="$1" -v step="$2" 'BEGIN {
    for (i = 1; i <= 100000; i++) {
      number = int((i - 1) / 200)
      book = sprintf("site/%03d.book", order == "backward" ? 499 - number : number)
      if (i > 1) print "shot P" i, "P" i - 1, "P" i - 2, "200g 2" > book
      if (step > 0 && i % step == 0) print "check P" i, "P" i - 2, "north 100g 4.050" > book
      if (i % 200 == 0) close(book)
      print "placed P" i, 300000 + 2 * i, 6300000 > "site/stakes.txt"
    }
  }'
}

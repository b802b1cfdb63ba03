#!/bin/sh
# Measures the memory of queries among two million stories, beside the journal of a batch that
# rescored them all. Run it in an empty folder, with the built program in PROGRAM.
set -eu

"$PROGRAM" db init
awk 'BEGIN { for (n = 0; n < 2000000; n++) print "add", n, n, -n }' | "$PROGRAM" db apply
awk 'BEGIN { for (n = 0; n < 2000000; n++) print "vote", n, 1 }' > votes

# The journal fits under this limit on a file's size, and its copy stops partway, as at a kill.
blocks=$(($(wc -c < db/pages) * 3 / 4 / 512))
(ulimit -f "$blocks" && "$PROGRAM" db apply < votes 2> report)
test "$(wc -c < db/journal)" -gt 50000000

# Arguments: the number and score that a query should print, and the query.
measure() {
  expected=$1
  shift
  /usr/bin/time -o peak -f %M "$PROGRAM" db "$@" > answer 2> report
  test "$(cut -d ' ' -f 1,3 answer)" = "$expected"
  echo "$*: $(cat peak) KB"
  test "$(cat peak)" -lt 29000
}

measure '0 1' top -n 1
measure '1999999 -1999998' show 1999999

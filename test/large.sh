#!/bin/sh
# Loads a million stories and half a million votes, and compares windows of every size with sort(1).
set -eu
. "$(dirname "$0")/million.sh"

load_a_million
awk 'BEGIN {
  srand(2)
  for (i = 0; i < 500000; i++) print "vote", int(rand() * 1000000), int(rand() * 40) - 10
}' > votes

# A sender that dies one byte short of the end changes nothing.
cp db/pages before
code=0
head -c -1 votes | "$PROGRAM" db apply 2> report || code=$?
test "$code" = 2
grep -q '^stories: line 500000: it has no line ending' report
cmp db/pages before

"$PROGRAM" db apply < votes
"$PROGRAM" db check > summary
grep -qx 'stories: 1000000' summary
test "$(sed -n 's/^levels: //p' summary)" -le 10

awk '$1 == "add" { score[$2] = $4 } $1 == "vote" { score[$2] += $3 }
  END { for (n in score) print n, 30 * n, score[n] }' adds votes | rank > ranking

compare ranking 29996400 30000000 30 15      # the last hour
compare ranking 29913600 30000000 30 15      # the last day
compare ranking 10000000 12592000 30 15      # a month in the middle
compare ranking 15000000 15000001 30 10      # one second
compare ranking 0 30000000 30 2              # all time
compare ranking 0 30000000 1000000 14000     # every story

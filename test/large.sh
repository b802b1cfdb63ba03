#!/bin/sh
# Loads a million stories and half a million votes, and compares windows of every size with sort(1).
set -eu
export LC_ALL=C

# Story N is published at second 30 * N. Most scores are small, so there are many ties.
awk 'BEGIN {
  srand(1)
  stories = 1000000
  for (n = 0; n < stories; n++) print "add", n, 30 * n, int(1 / (rand() + 0.0001)) > "adds"
  for (i = 0; i < stories / 2; i++) print "vote", int(rand() * stories), int(rand() * 40) - 10 > "votes"
}'
"$PROGRAM" db init
"$PROGRAM" db apply < adds

# A sender that dies one byte short of the end changes nothing.
cp db/pages before
code=0
head -c -1 votes | "$PROGRAM" db apply 2> report || code=$?
test "$code" = 2
grep -q '^stories: line 500000: it has no line ending' report
cmp db/pages before

"$PROGRAM" db apply < votes
"$PROGRAM" db check > summary
grep -qx 'stories: 1000000' summary
test "$(sed -n 's/^levels: //p' summary)" -le 10

awk '$1 == "add" { score[$2] = $4 } $1 == "vote" { score[$2] += $3 }
  END { for (n in score) print n, score[n] }' adds votes | sort -k2,2nr -k1,1n > ranking

# Arguments: the window's start and end, how many stories to list, and the most pages to read.
compare() {
  awk -v from="$1" -v before="$2" -v limit="$3" \
    '30 * $1 >= from && 30 * $1 < before { print; if (++listed == limit) exit }' ranking > expected
  "$PROGRAM" db top --from "$1" --before "$2" -n "$3" > answer 2> report
  cut -d ' ' -f 1,3 answer | cmp - expected
  echo "$1 to $2, top $3: $(cat report)"
  test "$(sed 's/^pages read: //' report)" -le "$4"
}

compare 29996400 30000000 30 15      # the last hour
compare 29913600 30000000 30 15      # the last day
compare 10000000 12592000 30 15      # a month in the middle
compare 15000000 15000001 30 10      # one second
compare 0 30000000 30 2              # all time
compare 0 30000000 1000000 14000     # every story

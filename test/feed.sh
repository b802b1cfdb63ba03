#!/bin/sh
# Puts a feed of new, rescored and moved stories among a million, and compares the answers with
# sort(1). Then it sends the same feed again.
set -eu
. "$(dirname "$0")/million.sh"

load_a_million

# Every hundredth story is hidden. A quarter of the feed's lines give their story a random time.
awk 'BEGIN { for (n = 0; n < 1000000; n += 100) print "hide", n }' > hides
"$PROGRAM" db apply < hides
awk "$score_function"' BEGIN {
  srand(2)
  for (i = 0; i < 200000; i++) {
    n = 800000 + int(rand() * 300000)
    print "put", n, 30 * (i % 4 ? n : int(rand() * 1100000)), random_score()
  }
}' > feed

awk '$1 == "hide" { mark[$2] = " hidden"; next } { story[$2] = $3 " " $4 }
  END { for (n in story) print n, story[n] mark[n] }' adds hides feed | rank > ranking
grep -v hidden ranking > visible

for round in first second; do
  "$PROGRAM" db apply < feed
  compare visible 32996400 33000000 30 15  # the last hour
  compare visible 24000000 26592000 30 15  # a month that stories moved into and out of
  "$PROGRAM" db top -n 2000000 > "$round" 2> report
  "$PROGRAM" db top -n 2000000 --hidden >> "$round" 2> report
  "$PROGRAM" db check > summary
  grep -qx "stories: $(wc -l < ranking | tr -d ' ')" summary
  grep -qx 'hidden stories: 10000' summary
done

cmp first second
cut -d ' ' -f 1,3,4 second > answer
{ cat visible; grep hidden ranking; } | cut -d ' ' -f 1,3,4 | cmp - answer

#!/bin/sh
# Puts a feed of new, rescored and moved stories among a million, and compares the answers with
# sort(1). Then it sends the same feed again.
set -eu
export LC_ALL=C

# Story N is published at second 30 * N, unless the feed moves it. Every hundredth one is hidden.
awk 'BEGIN {
  srand(1)
  for (n = 0; n < 1000000; n++) {
    print "add", n, 30 * n, int(1 / (rand() + 0.0001)) > "start"
    if (n % 100 == 0) print "hide", n > "start"
  }

  for (i = 0; i < 200000; i++) {
    n = 800000 + int(rand() * 300000)
    print "put", n, 30 * (i % 4 ? n : int(rand() * 1100000)), int(1 / (rand() + 0.0001)) > "feed"
  }
}'
"$PROGRAM" db init
"$PROGRAM" db apply < start

awk '$1 == "hide" { mark[$2] = " hidden"; next } { story[$2] = $3 " " $4 }
  END { for (n in story) print n, story[n] mark[n] }' start feed | sort -k3,3nr -k1,1n > ranking

# Arguments: the window's start and end, how many stories to list, and the most pages to read.
compare() {
  awk -v from="$1" -v before="$2" -v limit="$3" \
    'NF == 3 && $2 >= from && $2 < before { print $1, $3; if (++listed == limit) exit }' \
    ranking > expected
  "$PROGRAM" db top --from "$1" --before "$2" -n "$3" > answer 2> report
  cut -d ' ' -f 1,3 answer | cmp - expected
  echo "$1 to $2, top $3: $(cat report)"
  test "$(sed 's/^pages read: //' report)" -le "$4"
}

for round in first second; do
  "$PROGRAM" db apply < feed
  compare 32996400 33000000 30 15  # the last hour
  compare 24000000 26592000 30 15  # a month that stories moved into and out of
  "$PROGRAM" db top -n 2000000 > "$round" 2> report
  "$PROGRAM" db top -n 2000000 --hidden >> "$round" 2> report
  "$PROGRAM" db check > summary
  grep -qx "stories: $(wc -l < ranking | tr -d ' ')" summary
  grep -qx 'hidden stories: 10000' summary
done

cmp first second
cut -d ' ' -f 1,3,4 second > answer
{ grep -v hidden ranking; grep hidden ranking; } | cut -d ' ' -f 1,3,4 | cmp - answer

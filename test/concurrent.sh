#!/bin/sh
# Runs real voters and readers at once, on the system's own locks.
set -eu

awk 'BEGIN { for (n = 0; n < 100; n++) print "add", n, n, 0 }' > adds
"$PROGRAM" db init --per-page 3
"$PROGRAM" db apply < adds

# Each batch moves a point from one story to another, so the scores always add up to 0.
vote() {
  for story in $(seq 0 49); do
    printf 'vote %d -1\nvote %d 1\n' "$story" $((story + 50)) | "$PROGRAM" db apply
  done
}

read_all() {
  for _ in $(seq 1 50); do
    "$PROGRAM" db top -n 999 > "$1" 2> /dev/null
    test "$(awk '{ total += $3 } END { print NR, total }' "$1")" = '100 0'
  done
}

started=
for _ in 1 2 3 4; do vote & started="$started $!"; done
for name in first second; do read_all "$name" & started="$started $!"; done
failed=0
for process in $started; do wait "$process" || failed=1; done
test "$failed" = 0

"$PROGRAM" db check > summary
"$PROGRAM" db top -n 999 2> /dev/null | cut -d ' ' -f 1,3 > answer
awk 'BEGIN { for (n = 50; n < 150; n++) print n % 100, (n < 100 ? 4 : -4) }' | cmp - answer

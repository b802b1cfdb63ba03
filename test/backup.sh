#!/bin/sh
# Backs up a store while it takes changes.
set -eu

back_up() { cp -a db copy; }

awk 'BEGIN { for (n = 0; n < 300000; n++) print "add", n, n, 0 }' > adds
"$PROGRAM" db init
"$PROGRAM" db apply < adds

# Each batch gives a point to the oldest story and to the newest, and adds a line to `confirmed`.
: > confirmed
vote() {
  while [ ! -e stop ]; do
    printf 'vote 0 1\nvote 299999 1\n' | "$PROGRAM" db apply
    echo >> confirmed
  done
}

score_in_copy() { "$PROGRAM" copy show "$1" 2> report | cut -d ' ' -f 3; }

trap 'touch stop; wait' EXIT
vote &
voter=$!
for _ in $(seq 1 30); do
  rm -rf copy
  before=$(wc -l < confirmed)
  back_up
  "$PROGRAM" copy check > summary
  grep -qx 'stories: 300000' summary
  test "$(score_in_copy 0)" -ge "$before"
  test "$(score_in_copy 0)" -eq "$(score_in_copy 299999)"
done

touch stop
wait "$voter"

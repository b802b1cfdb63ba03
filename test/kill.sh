#!/bin/sh
# Kills the built program at many points in a batch of promotions.
set -eu

# Each batch gives 100 points to 200 stories, so the total score says how many batches were made.
awk 'BEGIN { for (n = 0; n < 5000; n++) print "add", n, n, 0 }' > adds
"$PROGRAM" db init --per-page 10
"$PROGRAM" db apply < adds

made=0
for round in $(seq 1 60); do
  awk -v seed="$round" \
    'BEGIN { srand(seed); for (i = 0; i < 200; i++) print "vote", int(rand() * 5000), 100 }' > votes
  code=0
  timeout -s KILL "$(printf '0.%04d' $((round * 3)))" "$PROGRAM" db apply < votes || code=$?

  "$PROGRAM" db check > summary
  grep -qx 'stories: 5000' summary
  "$PROGRAM" db top -n 9999 > answer 2> report
  test "$(cut -d ' ' -f 1 answer | sort -u | wc -l)" -eq 5000
  total=$(awk '{ total += $3 } END { print total }' answer)
  if [ "$total" -eq $(((made + 1) * 20000)) ]; then
    made=$((made + 1))
    [ "$code" -eq 0 ] || [ "$code" -eq 137 ]
  else
    test "$total" -eq $((made * 20000))
    test "$code" -eq 137
  fi
done
echo "$made of 60 batches were made"

#!/bin/sh
# Hides and removes stories among a million, and compares the answers with sort(1), and their cost
# with that in a store that never had those stories.
set -eu
export LC_ALL=C

# Story N is published at second 30 * N.
awk 'BEGIN {
  srand(1)
  for (n = 0; n < 1000000; n++) print "add", n, 30 * n, int(1 / (rand() + 0.0001))
}' > adds
sort -k4,4nr -k2,2n adds > ranking
"$PROGRAM" db init
"$PROGRAM" db apply < adds

# Arguments: a change, and the file of stories to make it to.
change() { awk -v change="$1" '{ print change, $2 }' "$2" | "$PROGRAM" db apply; }

pages_read() { "$PROGRAM" "$@" 2>&1 > /dev/null | sed 's/^pages read: //'; }

# Arguments: the ranked file of stories that `top` should choose among, and any more options for it.
compare() {
  stories=$1
  shift
  rm -rf fresh
  "$PROGRAM" fresh init
  sort -k2,2n "$stories" | "$PROGRAM" fresh apply
  for window in 29996400-30000000 29913600-30000000 10000000-12592000 0-30000000; do
    from=${window%-*} before=${window#*-}
    awk -v from="$from" -v before="$before" \
      '$3 >= from && $3 < before { print $2, $4; if (++listed == 30) exit }' "$stories" > expected
    "$PROGRAM" db top -n 30 --from "$from" --before "$before" "$@" > answer 2> report
    cut -d ' ' -f 1,3 answer | cmp - expected
    fresh=$(pages_read fresh top -n 30 --from "$from" --before "$before")
    echo "$stories, $window: $(cat report), against $fresh"
    test "$(sed 's/^pages read: //' report)" -le $((fresh + 3))
  done
}

head -n 100000 ranking > spam
tail -n +100001 ranking > others
change hide spam
compare others
compare spam --hidden
"$PROGRAM" db check > summary
grep -qx 'stories: 1000000' summary
grep -qx 'hidden stories: 100000' summary
change unhide spam

tail -n 100 ranking > weakest
change hide weakest
compare weakest --hidden

# The survivors are spread over the whole of the tree and the index.
awk '$2 % 500 == 0' ranking > survivors
awk '$2 % 500 != 0' adds > leaving
change unhide weakest
change remove leaving
compare survivors
test "$(pages_read db show 500000)" -le $(($(pages_read fresh show 500000) + 1))
"$PROGRAM" db check > summary
grep -qx 'stories: 2000' summary
test "$(sed -n 's/^index pages: //p' summary)" -le 17

# Half a million new stories fit in the room that was left.
size=$(wc -c < db/pages)
head -n 500000 adds | awk '{ print $1, $2 + 1000000, $3 + 30000000, $4 }' | "$PROGRAM" db apply
test "$(wc -c < db/pages)" -eq "$size"

#!/bin/sh
# Hides and removes stories among a million, and compares the answers with sort(1), and their cost
# with that in a store that never had those stories.
set -eu
. "$(dirname "$0")/million.sh"

load_a_million
cut -d ' ' -f 2- adds | rank > ranking

# Arguments: a change, and the file of stories to make it to.
change() { awk -v change="$1" '{ print change, $1 }' "$2" | "$PROGRAM" db apply; }

# Arguments: the ranked file of stories that `top` should choose among, and any more options for it.
compare_with_fresh() {
  stories=$1
  shift
  rm -rf fresh
  "$PROGRAM" fresh init
  sort -n "$stories" | sed 's/^/add /' | "$PROGRAM" fresh apply
  for window in 29996400-30000000 29913600-30000000 10000000-12592000 0-30000000; do
    start=${window%-*} end=${window#*-}
    fresh=$(pages_read fresh top -n 30 --from "$start" --before "$end")
    compare "$stories" "$start" "$end" 30 $((fresh + 3)) "$@"
  done
}

head -n 100000 ranking > spam
tail -n +100001 ranking > others
change hide spam
compare_with_fresh others
compare_with_fresh spam --hidden
"$PROGRAM" db check > summary
grep -qx 'stories: 1000000' summary
grep -qx 'hidden stories: 100000' summary
change unhide spam

tail -n 100 ranking > weakest
change hide weakest
compare_with_fresh weakest --hidden

# The survivors are spread over the whole of the tree and the index.
awk '$1 % 500 == 0' ranking > survivors
awk '$2 % 500 != 0 { print $2 }' adds > leaving
change unhide weakest
change remove leaving
compare_with_fresh survivors
test "$(pages_read db show 500000)" -le $(($(pages_read fresh show 500000) + 1))
"$PROGRAM" db check > summary
grep -qx 'stories: 2000' summary
test "$(sed -n 's/^index pages: //p' summary)" -le 17

# Half a million new stories fit in the room that was left.
size=$(wc -c < db/pages)
head -n 500000 adds | awk '{ print $1, $2 + 1000000, $3 + 30000000, $4 }' | "$PROGRAM" db apply
test "$(wc -c < db/pages)" -eq "$size"

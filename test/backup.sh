#!/bin/sh
# Backs up a store while it takes changes, by the very command that README.md gives.
set -eu

recipe=$(sed -n '/^## Backups/,/^## /s/^    //p' "$(dirname "$0")/../README.md")
[ -n "$recipe" ] || { echo 'README.md gives no command for a backup' >&2; exit 1; }

awk 'BEGIN { for (n = 0; n < 300000; n++) print "add", n, n, 0 }' > adds
"$PROGRAM" db init
"$PROGRAM" db apply < adds

# Each batch gives a point to the oldest story and to the newest, and adds a story, so the file
# grows and its branches are rebuilt. Some batches are killed, and may leave a journal.
: > confirmed
change() {
  number=300000
  while [ ! -e stop ]; do
    number=$((number + 1))
    limit=60
    [ $((number % 3)) != 0 ] || limit=0.00$((number / 3 % 9 + 1))
    printf 'vote 0 1\nadd %d %d 0\nvote 299999 1\n' "$number" "$number" > batch
    code=0
    timeout -s KILL "$limit" "$PROGRAM" db apply < batch 2> /dev/null || code=$?
    if [ "$code" = 0 ]; then echo >> confirmed; else test "$code" = 137; fi
  done
}

score_in() { "$PROGRAM" "$1" show "$2" 2> report | cut -d ' ' -f 3; }

# Argument: the folder to run the command in.
back_up() {
  rm -rf "$1/copy"
  before=$(wc -l < confirmed)
  (cd "$1" && sh -c "$recipe")
  test ! -L "$1/copy"
  "$PROGRAM" "$1/copy" check > summary
  made=$(score_in "$1/copy" 0)
  test "$made" -ge "$before"
  test "$made" -eq "$(score_in "$1/copy" 299999)"
  grep -qx "stories: $((300000 + made))" summary
  "$PROGRAM" "$1/copy" vote 1 1
}

# There, the store's name is a link.
mkdir elsewhere
ln -s ../db elsewhere/db

trap 'touch stop; wait' EXIT
change &
sender=$!
for _ in $(seq 1 15); do
  back_up .
  back_up elsewhere
done

touch stop
wait "$sender"

# An earlier backup is never mixed with a new one.
cp copy/pages earlier
if sh -c "$recipe" 2> report; then exit 1; fi
cmp copy/pages earlier

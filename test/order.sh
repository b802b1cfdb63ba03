#!/bin/sh
# Lines up real commands at a store that's in use, on the system's own locks and clock. The first
# is suspended as it waits, and some are killed.
set -eu

"$PROGRAM" db init
"$PROGRAM" db add 1 1 0

# Starts a command, and returns once it's waiting. Arguments: a file for its output, and the command.
arrive() {
  output=$1
  shift
  "$PROGRAM" db "$@" > "$output" 2> /dev/null 9<&- &
  until ls -l "/proc/$!/fd" | grep -q 'db/pages$' && grep -q '^State:.S' "/proc/$!/status"; do
    kill -0 $!
    sleep 0.01
  done
  sleep 0.1
}

exec 9< db/pages
flock 9
arrive /dev/null vote 1 1000
suspended=$!
trap 'exec 9<&-; kill -CONT "$suspended" 2> /dev/null || true; wait' EXIT
kill -STOP "$suspended"

started=
for round in 1 2 3 4 5; do
  arrive "seen$round" show 1
  started="$started $!"
  arrive /dev/null vote 1 100
  kill -KILL $!
  arrive /dev/null vote 1 1
  started="$started $!"
done

score() { timeout 10 "$PROGRAM" db show 1 2> /dev/null | cut -d ' ' -f 3; }

flock -u 9
test "$(score)" = 5
for process in $started; do wait "$process"; done
test "$(cat seen? | cut -d ' ' -f 3 | tr '\n' ,)" = 0,1,2,3,4,

kill -CONT "$suspended"
wait "$suspended"
test "$(score)" = 1005

#!/bin/bash
# Runs 128 readers and 128 voters in loops for two minutes, and checks that none of them is starved.
# It needs the machine to itself. Run it in an empty folder, with the built program in PROGRAM.
set -eu
export LC_ALL=C

"$PROGRAM" db init
"$PROGRAM" db add 1 1 0

# Arguments: the file to record each wait in, and a command.
repeat() {
  while ((SECONDS < ${RUN_SECONDS:-120})); do
    start=$EPOCHREALTIME
    "$PROGRAM" db "${@:2}" > /dev/null 2>> report
    echo "$start $EPOCHREALTIME" >> "$1"
  done
}

started=
for _ in $(seq 128); do
  repeat queries top & started="$started $!"
  repeat votes vote 1 1 & started="$started $!"
done
failed=0
for process in $started; do wait "$process" || failed=1; done
test "$failed" = 0
test "$("$PROGRAM" db show 1 2> report | cut -d ' ' -f 3)" -eq "$(wc -l < votes)"

for kind in queries votes; do
  awk '{ print $2 - $1 }' "$kind" | sort -g | awk -v kind="$kind" '{ waits[NR] = $1 } END {
    print NR, kind ": the median took", waits[int(NR / 2)], "s, and the slowest", waits[NR], "s"
    exit waits[NR] > 10
  }' || failed=1
done
test "$failed" = 0

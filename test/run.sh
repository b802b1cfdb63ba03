#!/bin/sh
# Tests the output and exit codes of the built program, $PROGRAM. It runs in an empty folder.
set -eu

"$PROGRAM" db init
now=$(date +%s)
"$PROGRAM" db add 1 $((now - 7200)) 50
"$PROGRAM" db add 2 $((now - 60)) 3
"$PROGRAM" db add 3 $((now - 30)) 3
"$PROGRAM" db vote 3 1

"$PROGRAM" db top --last 1h > out 2> err
test "$(cut -d ' ' -f 1,3 out | tr '\n' ,)" = '3 4,2 3,'
test "$(cat err)" = 'pages read: 2'

code=0
"$PROGRAM" db vote 4 1 2> err || code=$?
test "$code" = 1
test "$(cat err)" = "stories: there's no story 4"

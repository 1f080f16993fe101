#!/bin/sh
# Tries the built program, $PROGRAM, on the example.
set -eu
bank="$(dirname "$0")/../examples/bank.facts"

"$PROGRAM" calls - < "$bank" > out
echo 'line 22: month_end: (*hook)(account) -> charge_fee()' | diff - out

# A pipe's time changes as it's written, which is no reason to refuse it.
mkfifo pipe
(head -n 3 "$bank"; sleep 0.1; tail -n +4 "$bank") > pipe &
"$PROGRAM" calls pipe | diff - out

code=0
"$PROGRAM" calls missing 2> err || code=$?
[ "$code" = 2 ]
grep -q 'no such file or folder' err

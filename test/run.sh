#!/bin/sh
# Tests the built program, $PROGRAM, on the real /proc.
set -eu

sleep 20 &
sleeper=$!
trap 'kill $sleeper' EXIT

"$PROGRAM" --over 1s $sleeper > out
grep -E "^$sleeper sleep .* 0 +-?[0-9]+ +0.00 +0.00 +0.00$" out

# No process can have this ID.
code=0
"$PROGRAM" 4194305 2> err || code=$?
[ $code = 2 ]
grep -F 'no running process has the ID 4194305' err

# Nothing can be written to this device.
code=0
"$PROGRAM" --over 1s $sleeper > /dev/full 2> err || code=$?
[ $code = 3 ]
grep '^why-nice: the output is incomplete:' err

"$PROGRAM" --help | grep usage
"$PROGRAM" --help | grep -F -- '--nice N'

#!/bin/sh
# Runs $PROGRAM many times while processes that aren't named end as it reads their files.
set -eu

# This fills the machine, so it takes a turn alone. See wait_for_turn in real_jobs.py.
exec 9< "$PROGRAM"
flock 9

started=
trap 'kill $started 2> /dev/null || true' EXIT

# Runs a command over and over, and sets $job.
repeat() {
  timeout 120 sh -c "while :; do $1; done" &
  job=$!
  started="$started $job"
}

repeat :; first=$job
repeat :; second=$job
repeat /bin/true
repeat /bin/true; shell=$job

# Twenty run at once, and half of them name one of the shells too.
for _ in $(seq 90); do
  echo $first $second
  echo $first $second $shell
done | xargs -L 1 -P 20 sh -c '"$PROGRAM" --over 1s "$@" > "report.$$" || [ $? = 1 ]' sh

[ "$(cat report.* | grep -c '^Measured for 1s')" = 180 ]

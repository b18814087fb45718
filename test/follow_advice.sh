#!/bin/sh
# Starts real jobs, runs the commands that $PROGRAM suggests, and checks what the kernel then does.
set -eu

# Get a new session, so that other work in the caller's can't dilute the jobs' shares.
[ "${1:-}" = alone ] || exec setsid --wait sh "$0" alone

# Don't run beside any script that needs a quiet machine. See wait_for_turn in real_jobs.py.
exec 9< "$PROGRAM"
flock --shared 9

jobs=
trap 'kill $jobs 2> /dev/null || true' EXIT

processor=$(sed -n 's/^Cpus_allowed_list:.*[^0-9]//p' /proc/self/status)

# Starts a busy job on that one processor, after the given prefix, and sets $job.
start() {
  taskset -c "$processor" "$@" timeout 60 sh -c 'while :; do :; done' &
  job=$!
  jobs="$jobs $job"
}

# Other load on the machine changes what two such jobs get, but not how they divide it. So the
# margin is wide open, and expect_split is what compares the model with the kernel.
ask() {
  sleep 0.5
  "$PROGRAM" --over 2s --margin 100 "$@" > out
  cat out
}

# Checks that the first job is predicted, and gets, this percentage of the pair's time.
expect_split() {
  awk -v expected="$1" '
    function is_near(share, other) { return (100 * share / (share + other) - expected) ^ 2 <= 5 ^ 2 }
    NR == 4 { predicted = $(NF - 2); measured = $(NF - 1) }
    NR == 5 { is_right = is_near(predicted, $(NF - 2)) && is_near(measured, $(NF - 1)) }
    END { exit !is_right }
  ' out
}

follow_advice() { grep '^    ' out | sh -e; }

echo '== In one session, nice works'
start nice -n 5; first=$job
start; second=$job
ask $first $second --split 3:1
expect_split 25
follow_advice
ask $first $second
expect_split 75
kill $first $second

echo '== A chosen nice value gives what was offered'
start; first=$job
start; second=$job
ask $first $second --nice 10
expect_split 50
grep "^    renice 10 -p $first " out | sh -e
ask $first $second --nice 10
expect_split 10
grep -q "It's at nice 10 already" out
kill $first $second

is_grouped=$(
  PYTHONPATH=$(dirname "$0") python3 -B -c 'import real_jobs; print(real_jobs.groups_by_session())'
)
if [ "$is_grouped" = False ]; then
  echo "this machine doesn't group by session" > "$SKIP_FILE"
  exit 0
fi

echo '== Between sessions, it does nothing'
start setsid nice -n 19; first=$job
start setsid; second=$job
jobs="$first $second"
ask $first $second --split 1:3
[ "$(grep -c ' session [0-9]* (nice 0) ' out)" = 2 ]
expect_split 50
grep -q 'Nice 19 did nothing' out
follow_advice
ask $first $second
expect_split 25

#!/bin/sh
# Runs $PROGRAM on 2,000 real threads, while others start and end as it reads their files.
set -eu

# Don't run beside any script that needs a quiet machine. See wait_for_turn in real_jobs.py.
exec 9< "$PROGRAM"
flock --shared 9

jobs=
trap 'kill $jobs $churn 2> /dev/null || true' EXIT

timeout 60 python3 -c '
import subprocess, threading, time
while True:
    threads = [threading.Thread(target=time.sleep, args=(0.002,)) for _ in range(20)]
    for thread in threads: thread.start()
    subprocess.run("true")
    for thread in threads: thread.join()
' &
churn=$!

# Each job gives itself a name that isn't UTF-8, and that looks like more fields of a stat file.
for number in $(seq 20); do
  python3 -c '
import sys, threading, time
for _ in range(99): threading.Thread(target=time.sleep, args=(60,), daemon=True).start()
with open("/proc/self/comm", "wb") as name: name.write(b"x) R 1\n\xff")
open(sys.argv[1], "w").close()
time.sleep(60)
' "ready.$number" &
  jobs="$jobs $!"
done

timeout 30 sh -c 'until [ "$(ls | grep -c ^ready)" = 20 ]; do sleep 0.1; done'
sleep 0.2

for _ in 1 2 3 4 5; do
  "$PROGRAM" --over 1s $jobs > out
  [ "$(grep -c 'hardly using a processor' out)" = 20 ]
done

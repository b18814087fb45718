#!/usr/bin/env python3
# Compares $PROGRAM with the real kernel on four processors, at its default margin.
import contextlib
import os
import subprocess
import sys
import time

sys.dont_write_bytecode = True
import real_jobs
from real_jobs import ask, figures, follow, groups_by_session, seconds_used, skip, wait_for_turn

PROCESSORS = real_jobs.PROCESSORS[:4]

# Python lets other threads run during pbkdf2_hmac, so these never sleep.
BUSY_JOB = """
import hashlib, sys, threading, time
for _ in range(int(sys.argv[1])):
    work = ("sha256", b"", b"", 2**31 - 1)
    threading.Thread(target=hashlib.pbkdf2_hmac, args=work, daemon=True).start()
print(flush=True)
time.sleep(60)
"""


@contextlib.contextmanager
def running(title, *jobs):
    """Starts a job for each pair of a thread count and a command prefix, and gives their IDs."""
    print("==", title, flush=True)
    started = []
    try:
        for threads, prefix in jobs:
            command = prefix.split() + [sys.executable, "-c", BUSY_JOB, str(threads)]
            started.append(subprocess.Popen(command, stdout=subprocess.PIPE))
        for job in started:
            assert job.stdout.readline(), "a job didn't start"
        yield [job.pid for job in started]
    finally:
        for job in started:
            job.kill()
            job.wait()


def ask_when_quiet(jobs, *options):
    """Returns the program's result, and the jobs' shares as this script measured them meanwhile.

    The expected shares are those of a quiet machine. So a run is repeated if other work, a quota
    or a hypervisor kept a tenth of a processor from the jobs, whatever the program said.
    """
    for _ in range(5):
        time.sleep(1)  # This lets Linux spread the threads.
        start, before = time.monotonic(), [seconds_used(job) for job in jobs]
        result = ask(jobs, *options, "--over", "2s")
        elapsed = time.monotonic() - start
        shares = [(seconds_used(job) - used) / elapsed for job, used in zip(jobs, before)]
        print("The jobs got", shares, flush=True)
        if sum(shares) > len(PROCESSORS) - 0.1:
            return result, shares

    skip("the jobs couldn't get four processors to themselves")


def expect_shares(jobs, expected, *options):
    """Checks the prediction, the measurement and the verdict, and returns the report."""
    result, actual = ask_when_quiet(jobs, *options)
    rows = figures(result.stdout, len(jobs))
    for (predicted, measured), share, own_measurement in zip(rows, expected, actual):
        assert abs(predicted - share) <= 0.1 and abs(measured - own_measurement) <= 0.1

    assert result.returncode == 0 and "within the margin of 0." in result.stdout
    return result.stdout


def nice_values(job):
    """Returns the nice values of a job's threads, and last its session's if it has one."""
    threads = sorted(map(int, os.listdir(f"/proc/{job}/task")))
    nices = [os.getpriority(os.PRIO_PROCESS, thread) for thread in threads]
    with contextlib.suppress(FileNotFoundError), open(f"/proc/{job}/autogroup") as file:
        nices += map(int, file.read().split()[2:])
    return nices


def follow_advice(report, lowered, untouched):
    before, other = nice_values(lowered), nice_values(untouched)
    assert follow(report, after=0)

    after = nice_values(lowered)
    assert after != before and all(new >= old for new, old in zip(after, before))
    assert nice_values(untouched) == other


if len(PROCESSORS) < 4:
    skip("this needs four processors")

wait_for_turn()
os.sched_setaffinity(0, PROCESSORS)

with running("In one session, each thread counts", (24, ""), (8, "")) as jobs:
    report = expect_shares(jobs, [3, 1], "--split", "1:1")
    follow_advice(report, lowered=jobs[0], untouched=jobs[1])
    expect_shares(jobs, [2, 2])

with running("One thread gets one processor at most", (1, ""), (12, "nice -n 10")) as jobs:
    report = expect_shares(jobs, [1, 3], "--split", "1:1")
    assert "too few busy threads to use more than 1.00" in report

if not groups_by_session():
    skip("this machine doesn't group by session")

# Linux moves whole threads, so with few of them the shares wander close to the margin.
with running("Between sessions, threads don't count", (32, "setsid"), (64, "setsid")) as jobs:
    report = expect_shares(jobs, [2, 2], "--split", "1:3")
    follow_advice(report, lowered=jobs[0], untouched=jobs[1])
    expect_shares(jobs, [1, 3])

alone = (1, "setsid nice -n 19")
with running("A session of one thread passes the rest on", alone, (12, "setsid")) as jobs:
    assert "Nice 19 did nothing" in expect_shares(jobs, [1, 3])

pinned = (1, f"setsid taskset -c {PROCESSORS[0]}")
with running("So does a pinned one", pinned, (8, "setsid"), (16, "setsid")) as jobs:
    expect_shares(jobs, [1, 1.5, 1.5])

spread = (4, "setsid")
with running("A session's weight is spread over its processors", spread, pinned) as jobs:
    busy = set(map(int, os.listdir(f"/proc/{jobs[0]}/task"))) - {jobs[0]}
    for thread, processor in zip(busy, PROCESSORS):
        os.sched_setaffinity(thread, [processor])
    expect_shares(jobs, [3.2, 0.8])

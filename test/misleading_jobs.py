#!/usr/bin/env python3
# Runs $PROGRAM beside real jobs whose measurement is a poor guide to what comes next.
import sys

sys.dont_write_bytecode = True
from real_jobs import *

STARVED = """
import time
while True:
    end = time.thread_time() + 0.005
    while time.thread_time() < end: pass
    time.sleep(0.00005)
"""

wait_for_turn()

relay = script(python(RENDERER, 1, 1, 10))
with running("A script that was reniced during a frame", relay, RIVAL, same_session=True) as jobs:
    os.setpriority(os.PRIO_PROCESS, jobs[0], 10)
    advice = ask(jobs[:1], "--nice", "10", "--margin", "100").stdout
    follow(advice, after=0)
    assert os.getpriority(os.PRIO_PROCESS, jobs[0]) == 10
    expect_shares(jobs, [0.1, 0.9])
    assert abs(offered(advice) - 0.1) <= 0.05

late = f"sleep 2.2; {busy(40)}; :"
with running("A job that has just begun", late, RIVAL, same_session=True) as jobs:
    report = ask(jobs, "--split", "1:1", "--margin", "20").stdout
    assert "No advice" in report and "renice" not in report

two_steps = script(f"{busy(1)}; nice -n 10 {busy(1)}")
with running("Two steps with one name", two_steps, RIVAL, same_session=True) as jobs:
    follow(expect_shares(jobs, [0.3, 0.7], "--split", "1:1", over="4s"), after=0)
    expect_shares(jobs, [0.5, 0.5], over="4s")

four, starved = f"{busy(40)} & " * 4 + "wait", "exec nice -n 19 " + python(STARVED)
with running("A starved job", "sleep 0.3; " + four, starved, same_session=True) as jobs:
    for _ in range(3):
        report = expect_shares(jobs, [1, 0], "--nice", "19")
        assert "Nice would work" in report and abs(offered(report) - 0.8) <= 0.05

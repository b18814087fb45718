#!/usr/bin/env python3
# Runs $PROGRAM beside real jobs that render frame by frame, and follows its advice.
import sys

sys.dont_write_bytecode = True
from real_jobs import *

CROWD = """
import threading, time
for _ in range(371): threading.Thread(target=time.sleep, args=(40,), daemon=True).start()
end = time.monotonic() + 40
while time.monotonic() < end: pass
"""

wait_for_turn()

threads = "exec " + python(RENDERER, 3, 1, 40)
with running("New threads for each frame", threads, RIVAL, same_session=True) as jobs:
    report = expect_shares(jobs, [0.75, 0.25], "--split", "1:1")
    assert f"renice 5 -p {jobs[0]}\n" in report and "may complain" in report
    follow(report, after=1.2)
    time.sleep(1)
    expect_shares(jobs, [0.5, 0.5])

niced = script("nice -n 5 " + busy(1))
with running("A script that uses nice", niced, RIVAL, same_session=True) as jobs:
    follow(expect_shares(jobs, [0.25, 0.75], "--split", "1:9", "--changes", "1"), after=0)
    assert os.getpriority(os.PRIO_PROCESS, jobs[0]) == 5
    time.sleep(1)
    expect_shares(jobs, [0.1, 0.9])

with running("A chosen value for its frames", niced, RIVAL, same_session=True) as jobs:
    advice = expect_shares(jobs, [0.25, 0.75], "--nice", "10").partition(f"\n{jobs[1]} bash\n")[0]
    assert abs(offered(advice) - 0.1) <= 0.02
    follow(advice, after=0)
    time.sleep(1)
    assert "It's at nice 10 already." in expect_shares(jobs, [0.1, 0.9], "--nice", "10")

with running("A long frame", script("nice -n 5 " + busy(30)), RIVAL, same_session=True) as jobs:
    report = prose(expect_shares(jobs, [0.25, 0.75]))
    assert "renice 9 -p" in report and f"started by {jobs[0]} sh, which is at nice 0." in report

with running("Work that's too brief", "while :; do /bin/true; done", RIVAL) as jobs:
    result = ask(jobs, "--over", "1s")
    assert "--over" not in result.stdout
    assert result.returncode == 0 or f"that {jobs[0]} sh got," in prose(result.stdout)

with running("Watching from the jobs' own processor", RIVAL, RIVAL) as jobs:
    expect_shares(jobs, [0.5, 0.5])  # This skips the rest unless the processor is quiet.
    result = ask(jobs, "--over", "2s", prefix=["taskset", "-c", str(PROCESSORS[-1])])
    assert result.returncode == 0 and "frame" not in result.stdout

crowds = ["exec " + python(CROWD)] * 7
with running("Eight jobs with 2,600 threads", *crowds, script(busy(1))) as jobs:
    time.sleep(2)
    start = time.monotonic()
    result = ask(jobs, "--split", "8:7:6:5:4:3:2:1", "--margin", "100")
    assert result.returncode == 0 and time.monotonic() - start < 10

if not groups_by_session():
    skip("this machine doesn't group by session")

lowered = script(python(RENDERER, 2, 0.5, 1), nice=19)
with running("A renderer for each frame", lowered, RIVAL) as jobs:
    report = expect_shares(jobs, [0.5, 0.5])
    assert abs(float(report.splitlines()[3].split()[-5]) - 2) <= 0.3
    assert f"Its starter is {jobs[0]} sh. Nice 19 did nothing." in prose(report)
    assert follow(report.partition(f"\n{jobs[1]} bash\n")[0], after=2.5)
    expect_shares(jobs, [0.25, 0.75])

with running("Other work with pauses", script(busy(1) + "; sleep 1"), RIVAL) as jobs:
    report = expect_shares(jobs[1:], [0.75], over="4s")
    assert float(report.splitlines()[4].split()[-1]) >= 0.2

with running("A session for each frame", script("setsid " + busy(1), nice=19), RIVAL) as jobs:
    advice = expect_shares(jobs, [0.5, 0.5]).partition(f"\n{jobs[1]} bash\n")[0]
    assert "Each frame starts a session of its own" in advice and "\n    " not in advice

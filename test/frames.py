#!/usr/bin/env python3
# Runs $PROGRAM beside real jobs that render frame by frame, and follows its advice.
import contextlib
import fcntl
import os
import re
import shlex
import signal
import subprocess
import sys
import time

PROGRAM = os.environ["PROGRAM"]
PROCESSORS = sorted(os.sched_getaffinity(0))

# Takes a number of threads, the seconds in a frame and a number of frames. Python lets other
# threads run during pbkdf2_hmac. One call lasts about a millisecond, so they hardly ever sleep.
RENDERER = """
import hashlib, sys, threading, time
def render(end):
    while time.monotonic() < end: hashlib.pbkdf2_hmac("sha256", b"", b"", 3000)
for _ in range(int(sys.argv[3])):
    end = time.monotonic() + float(sys.argv[2])
    threads = [threading.Thread(target=render, args=(end,)) for _ in range(int(sys.argv[1]))]
    for thread in threads: thread.start()
    for thread in threads: thread.join()
"""

CROWD = """
import threading, time
for _ in range(371): threading.Thread(target=time.sleep, args=(40,), daemon=True).start()
end = time.monotonic() + 40
while time.monotonic() < end: pass
"""

STARVED = """
import time
while True:
    end = time.thread_time() + 0.005
    while time.thread_time() < end: pass
    time.sleep(0.00005)
"""


def python(source, *arguments):
    return shlex.join([sys.executable, "-S", "-c", source, *map(str, arguments)])


def script(frame, nice=0):
    return f"exec nice -n {nice} sh -c " + shlex.quote(f"for _ in $(seq 80); do {frame}; done")


def busy(seconds):
    """One process with one thread, which starts at once."""
    now = "${EPOCHREALTIME/[.,]/}"
    return f"bash -c 'end=$(({now} + {seconds * 10**6})); while (({now} < end)); do :; done'"


RIVAL = "exec " + busy(40)


def skip(reason):
    with open(os.environ["SKIP_FILE"], "w") as file:
        file.write(reason)
    sys.exit(0)


@contextlib.contextmanager
def running(title, *commands, same_session=False):
    """Starts each command on the last processor, and gives their IDs."""
    print("==", title, flush=True)

    def prepare():
        os.sched_setaffinity(0, PROCESSORS[-1:])
        os.setpgid(0, 0) if same_session else os.setsid()

    started = [subprocess.Popen(["sh", "-c", each], preexec_fn=prepare) for each in commands]
    try:
        time.sleep(0.7)
        yield [job.pid for job in started]
    finally:
        for job in started:
            os.killpg(job.pid, signal.SIGKILL)
            job.wait()


def ask(jobs, *options, prefix=()):
    command = [*prefix, PROGRAM, *map(str, jobs), *options]
    result = subprocess.run(command, stdout=subprocess.PIPE, text=True)
    print(result.stdout, flush=True)
    return result


def figures(report, count):
    """Returns each job's predicted and measured share."""
    return [tuple(map(float, row.split()[-3:-1])) for row in report.splitlines()[3 : 3 + count]]


def seconds_used(process):
    """Returns the time of a process and its descendants, with those that have ended."""
    with contextlib.suppress(OSError), open(f"/proc/{process}/stat") as file:
        ticks = sum(map(int, file.read().rpartition(")")[2].split()[11:15]))
        own = ticks / os.sysconf("SC_CLK_TCK")
        children = subprocess.run(["pgrep", "-P", str(process)], stdout=subprocess.PIPE).stdout
        return own + sum(seconds_used(int(child)) for child in children.split())
    return 0


def expect_shares(jobs, expected, *options, over="2s"):
    """Checks the predictions, the measurements and the verdict, and returns the report.

    The expected shares are those of a quiet machine. So a run is repeated if other work or a
    hypervisor kept a twenty-fifth of the processor from the jobs, whatever the program said.
    """
    for _ in range(5):
        start, before = time.monotonic(), sum(map(seconds_used, jobs))
        result = ask(jobs, *options, "--over", over)
        used = sum(map(seconds_used, jobs)) - before
        if used / (time.monotonic() - start) >= sum(expected) - 0.04:
            break
    else:
        skip("the jobs couldn't get a processor to themselves")

    for (predicted, measured), share in zip(figures(result.stdout, len(jobs)), expected):
        assert abs(predicted - share) <= 0.05 and abs(measured - share) <= 0.05
    assert result.returncode == 0
    return result.stdout


def prose(report):
    return " ".join(report.split())


def offered(report):
    """Returns the first job's figure for --nice."""
    return float(re.search(r"At nice \d+ it would get ([\d.]+):", report)[1])


def follow(advice, after):
    """Runs the commands late, and says whether they all succeeded."""
    time.sleep(after)
    commands = "\n".join(line for line in advice.splitlines() if line.startswith("    "))
    return subprocess.run(["sh", "-ec", commands]).returncode == 0


if os.getpriority(os.PRIO_PROCESS, 0) != 0:
    skip("this needs to start at nice 0")

# Scripts run side by side. The other busy ones hold a lock on the program too.
turn = open(PROGRAM)
fcntl.flock(turn, fcntl.LOCK_EX)

threads = "exec " + python(RENDERER, 3, 1, 40)
with running("New threads for each frame", threads, RIVAL, same_session=True) as jobs:
    report = expect_shares(jobs, [0.75, 0.25], "--split", "1:1")
    assert f"renice 5 -p {jobs[0]}\n" in report and "may complain" in report
    follow(report, after=1.2)
    time.sleep(1)
    expect_shares(jobs, [0.5, 0.5])

niced = script("nice -n 5 " + busy(1))
with running("A script that uses nice", niced, RIVAL, same_session=True) as jobs:
    follow(expect_shares(jobs, [0.25, 0.75], "--split", "1:9", "--changes", "1"), after=0)
    assert os.getpriority(os.PRIO_PROCESS, jobs[0]) == 5
    time.sleep(1)
    expect_shares(jobs, [0.1, 0.9])

with running("A chosen value for its frames", niced, RIVAL, same_session=True) as jobs:
    advice = expect_shares(jobs, [0.25, 0.75], "--nice", "10").partition(f"\n{jobs[1]} bash\n")[0]
    assert abs(offered(advice) - 0.1) <= 0.02
    follow(advice, after=0)
    time.sleep(1)
    assert "It's at nice 10 already." in expect_shares(jobs, [0.1, 0.9], "--nice", "10")

with running("A long frame", script("nice -n 5 " + busy(30)), RIVAL, same_session=True) as jobs:
    report = prose(expect_shares(jobs, [0.25, 0.75]))
    assert "renice 9 -p" in report and f"started by {jobs[0]} sh, which is at nice 0." in report

relay = script(python(RENDERER, 1, 1, 10))
with running("A script that was reniced during a frame", relay, RIVAL, same_session=True) as jobs:
    os.setpriority(os.PRIO_PROCESS, jobs[0], 10)
    advice = ask(jobs[:1], "--nice", "10", "--margin", "100").stdout
    follow(advice, after=0)
    assert os.getpriority(os.PRIO_PROCESS, jobs[0]) == 10 and abs(offered(advice) - 0.1) <= 0.05
    expect_shares(jobs, [0.1, 0.9])

late = f"sleep 2.2; {busy(40)}; :"
with running("A job that has just begun", late, RIVAL, same_session=True) as jobs:
    report = ask(jobs, "--split", "1:1", "--margin", "20").stdout
    assert "No advice" in report and "renice" not in report

two_steps = script(f"{busy(1)}; nice -n 10 {busy(1)}")
with running("Two steps with one name", two_steps, RIVAL, same_session=True) as jobs:
    follow(expect_shares(jobs, [0.3, 0.7], "--split", "1:1", over="4s"), after=0)
    expect_shares(jobs, [0.5, 0.5], over="4s")

four, starved = f"{busy(40)} & " * 4 + "wait", "exec nice -n 19 " + python(STARVED)
with running("A starved job", "sleep 0.3; " + four, starved, same_session=True) as jobs:
    for _ in range(3):
        report = expect_shares(jobs, [1, 0], "--nice", "19")
        assert "Nice would work" in report and abs(offered(report) - 0.8) <= 0.05

with running("Work that's too brief", "while :; do /bin/true; done", RIVAL) as jobs:
    result = ask(jobs, "--over", "1s")
    assert "--over" not in result.stdout
    assert result.returncode == 0 or f"that {jobs[0]} sh got," in prose(result.stdout)

with running("Watching from the jobs' own processor", RIVAL, RIVAL) as jobs:
    expect_shares(jobs, [0.5, 0.5])  # This skips the rest unless the processor is quiet.
    result = ask(jobs, "--over", "2s", prefix=["taskset", "-c", str(PROCESSORS[-1])])
    assert result.returncode == 0 and "frame" not in result.stdout
    groups_by_session = all(f"session {job} (nice 0)" in result.stdout for job in jobs)

crowds = ["exec " + python(CROWD)] * 7
with running("Eight jobs with 2,600 threads", *crowds, script(busy(1))) as jobs:
    time.sleep(2)
    start = time.monotonic()
    result = ask(jobs, "--split", "8:7:6:5:4:3:2:1", "--margin", "100")
    assert result.returncode == 0 and time.monotonic() - start < 10

if not groups_by_session:
    skip("this machine doesn't group by session")

lowered = script(python(RENDERER, 2, 0.5, 1), nice=19)
with running("A renderer for each frame", lowered, RIVAL) as jobs:
    report = expect_shares(jobs, [0.5, 0.5])
    assert abs(float(report.splitlines()[3].split()[-5]) - 2) <= 0.3
    assert f"Its starter is {jobs[0]} sh. Nice 19 did nothing." in prose(report)
    assert follow(report.partition(f"\n{jobs[1]} bash\n")[0], after=2.5)
    expect_shares(jobs, [0.25, 0.75])

with running("Other work with pauses", script(busy(1) + "; sleep 1"), RIVAL) as jobs:
    report = expect_shares(jobs[1:], [0.75], over="4s")
    assert float(report.splitlines()[4].split()[-1]) >= 0.2

with running("A session for each frame", script("setsid " + busy(1), nice=19), RIVAL) as jobs:
    advice = expect_shares(jobs, [0.5, 0.5]).partition(f"\n{jobs[1]} bash\n")[0]
    assert "Each frame starts a session of its own" in advice and "\n    " not in advice

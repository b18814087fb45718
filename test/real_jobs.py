# What the Python scripts share to run $PROGRAM beside real jobs. Those that it starts itself are
# on one processor.
import contextlib
import fcntl
import os
import re
import shlex
import signal
import subprocess
import sys
import time

PROGRAM = os.environ["PROGRAM"]
PROCESSORS = sorted(os.sched_getaffinity(0))

# Takes a number of threads, the seconds in a frame and a number of frames. Python lets other
# threads run during pbkdf2_hmac. One call lasts about a millisecond, so they hardly ever sleep.
RENDERER = """
import hashlib, sys, threading, time
def render(end):
    while time.monotonic() < end: hashlib.pbkdf2_hmac("sha256", b"", b"", 3000)
for _ in range(int(sys.argv[3])):
    end = time.monotonic() + float(sys.argv[2])
    threads = [threading.Thread(target=render, args=(end,)) for _ in range(int(sys.argv[1]))]
    for thread in threads: thread.start()
    for thread in threads: thread.join()
"""


def python(source, *arguments):
    return shlex.join([sys.executable, "-S", "-c", source, *map(str, arguments)])


def script(frame, nice=0):
    return f"exec nice -n {nice} sh -c " + shlex.quote(f"for _ in $(seq 80); do {frame}; done")


def busy(seconds):
    """One process with one thread, which starts at once."""
    now = "${EPOCHREALTIME/[.,]/}"
    return f"bash -c 'end=$(({now} + {seconds * 10**6})); while (({now} < end)); do :; done'"


RIVAL = "exec " + busy(40)


def skip(reason):
    with open(os.environ["SKIP_FILE"], "w") as file:
        file.write(reason)
    sys.exit(0)


@contextlib.contextmanager
def running(title, *commands, same_session=False):
    """Starts each command on the last processor, and gives their IDs."""
    print("==", title, flush=True)

    def prepare():
        os.sched_setaffinity(0, PROCESSORS[-1:])
        os.setpgid(0, 0) if same_session else os.setsid()

    started = [subprocess.Popen(["sh", "-c", each], preexec_fn=prepare) for each in commands]
    try:
        time.sleep(0.7)
        yield [job.pid for job in started]
    finally:
        for job in started:
            os.killpg(job.pid, signal.SIGKILL)
            job.wait()


def ask(jobs, *options, prefix=()):
    command = [*prefix, PROGRAM, *map(str, jobs), *options]
    result = subprocess.run(command, stdout=subprocess.PIPE, text=True)
    print(result.stdout, flush=True)
    return result


def figures(report, count):
    """Returns each job's predicted and measured share."""
    return [tuple(map(float, row.split()[-3:-1])) for row in report.splitlines()[3 : 3 + count]]


def seconds_used(process):
    """Returns the time of a process, with that of its children that have ended."""
    with open(f"/proc/{process}/stat") as file:
        ticks = sum(map(int, file.read().rpartition(")")[2].split()[11:15]))
    return ticks / os.sysconf("SC_CLK_TCK")


def seconds_with_descendants(process):
    with contextlib.suppress(OSError):  # A descendant may end at any time.
        own = seconds_used(process)
        children = subprocess.run(["pgrep", "-P", str(process)], stdout=subprocess.PIPE).stdout
        return own + sum(seconds_with_descendants(int(child)) for child in children.split())
    return 0


def expect_shares(jobs, expected, *options, over="2s"):
    """Checks the predictions, the measurements and the verdict, and returns the report.

    The expected shares are those of a quiet machine. So a run is repeated if other work or a
    hypervisor kept a twenty-fifth of the processor from the jobs, whatever the program said.
    """
    for _ in range(5):
        start, before = time.monotonic(), sum(map(seconds_with_descendants, jobs))
        result = ask(jobs, *options, "--over", over)
        used = sum(map(seconds_with_descendants, jobs)) - before
        if used / (time.monotonic() - start) >= sum(expected) - 0.04:
            break
    else:
        skip("the jobs couldn't get a processor to themselves")

    for (predicted, measured), share in zip(figures(result.stdout, len(jobs)), expected):
        assert abs(predicted - share) <= 0.05 and abs(measured - share) <= 0.05
    assert result.returncode == 0
    return result.stdout


def prose(report):
    return " ".join(report.split())


def offered(report):
    """Returns the first job's figure for --nice."""
    return float(re.search(r"At nice \d+ it would get ([\d.]+):", report)[1])


def follow(advice, after):
    """Runs the commands late, and says whether they all succeeded."""
    time.sleep(after)
    commands = "\n".join(line for line in advice.splitlines() if line.startswith("    "))
    return subprocess.run(["sh", "-ec", commands]).returncode == 0


def groups_by_session():
    """Asks the kernel and not the program, which could otherwise excuse itself from the test."""
    try:
        with open("/proc/sys/kernel/sched_autogroup_enabled") as file:
            is_enabled = file.read().strip() == "1"
    except FileNotFoundError:
        return False

    with open("/proc/self/cgroup") as file:
        groups = [line.strip().split(":", 2) for line in file]
    for _, controllers, path in groups:
        if "cpu" in controllers.split(","):
            return is_enabled and path == "/" and os.path.exists("/sys/fs/cgroup/cpu/release_agent")

    outermost = groups[-1][2].split("/")[1]
    return is_enabled and not os.path.exists(f"/sys/fs/cgroup/{outermost}/cpu.weight")


def wait_for_turn():
    """Waits until no other script is keeping the machine busy.

    Scripts run side by side, so they take turns by a lock on the program. Those that need a quiet
    machine or fill it hold the lock alone, and those that are only somewhat busy share it.
    """
    if os.getpriority(os.PRIO_PROCESS, 0) != 0:
        skip("this needs to start at nice 0")
    fcntl.flock(os.open(PROGRAM, os.O_RDONLY), fcntl.LOCK_EX)

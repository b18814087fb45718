# Why Nice Did Nothing

Linux may divide processor time among sessions first, and only then among their threads, so lowering
a job's priority often changes nothing. `why-nice` measures the jobs that you name, compares them
with what their sessions, threads and priorities predict, and says why nice had no effect and what
would work. It only reads. You run the commands that it prints.

## Use

Build it with `stet release -o out/why-nice`. It needs Linux, but not root. To try it, start two
jobs on one processor, each in a session of its own, and one of them at nice 19:

    setsid taskset -c 0 nice -n 19 timeout 60 sh -c 'while :; do :; done' &
    setsid taskset -c 0 timeout 60 sh -c 'while :; do :; done' &
    sleep 1; jobs=$(pgrep -f '^timeout 60 sh')
    out/why-nice $jobs

```
Measured for 3s, with 4.00 processors available. Shares are in processors.

Job           Competes in            Busy threads  Nice  Predicted  Measured   Gap
4517 timeout  session 4517 (nice 0)             1    19       0.50      0.50  0.00
4518 timeout  session 4518 (nice 0)             1     0       0.50      0.50  0.00
other work                                                    0.00

The measurements are within the margin of 0.05.

4517 timeout
  Nice 19 did nothing. Linux divides time among groups first, and nice only
  ranks the threads within session 4517, where nothing else is waiting for time.
  This would bring it down to 0.25:
    # Lowers all of session 4517, including what starts there later.
    echo 5 > /proc/4517/autogroup
…
```

To get commands that divide the jobs' time one to three:

    out/why-nice $jobs --split 1:3

| Option | Meaning | Default |
|-|-|-|
| `--split A:B` | Search for this split, with one part for each job | |
| `--changes N` | The most changes to suggest for a split | 3 |
| `--over TIME` | How long to measure for, from 1s | 3s |
| `--margin PERCENT` | The largest gap to accept for a job, as a percentage of the jobs' combined predicted share. It's never under 0.02 processors | 5 |

It exits with 0 if the measurements agree with the model, and with 1 if they don't, in which case it
shows the gap and gives no advice. 2 means that it couldn't measure, and 3 that output was lost.

## The model

Time is divided by weight among sessions (autogroups), or among control groups where those replace
them, and then within each. What a thread or a group can't use goes to the others. Processor
affinities, quotas, scheduling policies and all other visible work on the machine are counted too.

It assumes steady work that Linux spreads evenly. Jobs whose threads come and go within the
measurement, or a few threads of very different weights on several processors, often won't match.

## What's proved

- No thread is predicted more than one processor.
- The predicted shares add up to no more than the machine's capacity, and stay within each affinity
  or quota limit that was found. Reading the capacity and finding those limits are only tested.
- Every suggested change lowers each thread or group that it names, from the priority that was read.
  A plan changes no job or group twice. Writing a change as a shell command is only tested.
- The verdict holds advice exactly when every job's gap is within the margin, and otherwise names
  the jobs whose gaps aren't. Working out the margin and printing the verdict are only tested.

The compiler also checks that the program writes no file and starts no other program.

## What's only tested

- That the shares are the fair ones: against the definition, against a simulated scheduler, and on
  one processor of the real kernel, where a test runs the suggested commands and measures again.
- The explanations, and reading /proc, which includes odd names and threads that end meanwhile.
- Control groups, only against imitations of their files.
- How close the search comes. It doesn't try every plan, but in small cases it's within 4 percentage
  points of doing so.

# Why Nice Did Nothing

`why-nice` is for people who share a Linux machine for long jobs such as rendering, and who find
that lowering a job's priority with `nice` changes nothing. That's often because Linux divides
processor time among sessions first, and only then among their threads.

The program measures the jobs that you name, and compares them with what their sessions, threads and
priorities predict. It then says why nice had no effect, and what would work. It only reads, so
nothing changes until you run the commands that it prints.

## Terms

- A **job** is a process that you name, with its threads and its descendants. A descendant that you
  name too is a job of its own. Everything else on the machine is **other work**.
- A **share** is an amount of processor time, where 1.00 is all of one processor. A thread is
  **busy** if it would use 0.01 or more.
- A **nice value** runs from -20 to 19, and a higher one is a lower priority. To **lower** something
  is to lower its priority, which only root can undo.
- A **group** is a set of threads that competes for time as one. It's either a **session**, such as
  all that was started from one terminal, or a **control group**, such as a container.
- A job's **gap** is the difference between its measured and predicted shares. The **margin** is the
  largest gap that's accepted.
- A job works **frame by frame** if busy threads or processes were seen to start or end in it, as
  when a script starts a renderer for each picture. Each of those pieces of work is a **frame**, and
  the programs that it runs in turn are its **steps**. Any other job is **steady**.
- A frame's **starter** is the nearest process that was there throughout the measurement, either
  the frame's own or an ancestor. Later frames inherit their nice value from it.
- A **long frame** is one that lasts through the whole measurement, so that it isn't seen to start
  or end.

## Running it

It needs Linux, but not root. Build it from the top of the project:

    stet release -o out/why-nice

To try it, paste these lines into bash. They start two jobs on one processor, each in a session of
its own and one of them at nice 19, and then ask about them. The jobs stop after a minute.

    setsid taskset -c 0 nice -n 19 timeout 60 sh -c 'while :; do :; done' &
    setsid taskset -c 0 timeout 60 sh -c 'while :; do :; done' &
    sleep 1; jobs=$(pgrep -f '^timeout 60 sh')
    out/why-nice $jobs

On a quiet machine that groups by session, the report looks like this, with your own process IDs:

```
Measured for 3s, with 4.00 processors available. Shares are in processors.

Job           Competes in            Busy threads  Nice  Predicted  Measured   Gap
4517 timeout  session 4517 (nice 0)             1    19       0.50      0.50  0.00
4518 timeout  session 4518 (nice 0)             1     0       0.50      0.50  0.00
other work                                                    0.00

The measurements are within the margin of 0.05.

4517 timeout
  Nice 19 did nothing. Linux divides time among groups first, and nice only
  ranks the threads within session 4517, where nothing else is waiting for time.
  This would bring it down to 0.25:
    # Lowers all of session 4517, including what starts there later.
    echo 5 > /proc/4517/autogroup

4518 timeout
  Nice would do nothing. Linux divides time among groups first, and nice only
  ranks the threads within session 4518, where nothing else is waiting for time.
  This would bring it down to 0.25:
    # Lowers all of session 4518, including what starts there later.
    echo 5 > /proc/4518/autogroup
```

Each job gets a **remedy**, which is the gentlest change that halves its share, or else the one that
comes closest. Remedies are alternatives, so run just one. Run it soon, too. A command sets an
absolute value, so it would raise something that somebody else had lowered further in the meantime.

You can ask for a **plan** instead, whose commands are to be run together. This one divides the time
that the two jobs get between them in the ratio of one to three:

    out/why-nice $jobs --split 1:3

Or you can ask for an **offer** for each job. That's the renice that puts its busy threads at a nice
value of your choice, with the share that it would then get:

    out/why-nice $jobs --nice 10

```
4518 timeout
  Nice would do nothing. Linux divides time among groups first, and nice only
  ranks the threads within session 4518, where nothing else is waiting for time.
  At nice 10 it would get 0.50:
    renice 10 -p 4518 4520
```

Offers are alternatives too, and are shown even if the share wouldn't change. A job that's at that
value already is told so, and gets no command. Nor does one that's beyond it, since no priority is
ever raised, or one whose scheduling policy ignores nice.

| Option | Meaning | Default |
|-|-|-|
| `--nice N` | Offer each job a renice to N, from 0 to 19. It can't go with `--split` | |
| `--split A:B` | Search for this split, with one part for each job | |
| `--changes N` | The most changes to suggest for a split | 3 |
| `--over TIME` | How long to measure for, from 1s | 3s |
| `--margin PERCENT` | The largest gap to accept for a job, as a percentage of the jobs' combined predicted share. It's never under 0.02 processors | 5 |

The program exits with 0 if every gap is within the margin. If one isn't, it shows the gap, gives no
advice and exits with 1. It exits with 2 if it couldn't measure, and with 3 if output was lost. If
the gaps are within the margin but the measurement can't show what comes next, it gives no advice,
says why and exits with 0.

## The model

Time is divided by weight among sessions (which Linux calls autogroups), or among control groups
where those replace them, and then within each. What a thread or a group can't use goes to the
others. Processor affinities, quotas, scheduling policies and all other visible work on the machine
are counted too. Where threads are pinned, a group only has the part of its weight that belongs to
its threads there.

It assumes that Linux spreads work evenly. A few threads of very different weights on several
processors often won't match.

## Jobs that render frame by frame

Whatever starts or ends during the measurement, in a job or in other work, competes for just the
time it was there. A prediction is the average over the measurement, pauses included. The report
names the starter of a job that works frame by frame, and its advice is for later frames too:

```
To come close to the requested split, run:
    # Lowers what starts the frames of 4602 sh, and so its later frames.
    renice 5 -p 4602
    # Lowers the current frame too. If that has ended, renice may complain of a
    # missing thread, which does no harm.
    renice 10 -p 4611
```

Here the script starts each frame by `nice -n 5`. Each step of a later frame is taken to add as much
as it did. If each frame starts a session of its own, no change would last, and the report says so.

If you've reniced a script during a long frame, later frames have that value already. The commands
then lower the current frame to match, and only lower the script if later frames need more.

With `--nice`, the value is the one that later frames run at, so those are the commands for
`--nice 10`. All of such a job's threads move by the same steps. If its busy ones differ, the least
nice of them goes to that value and the rest go beyond it, and the report gives their range.

## Limits

- **Brief work.** Work that lives under half a second may be missed. If that puts a job beyond the
  margin, the report says how much there was. A longer `--over` doesn't help.
- **Long frames.** If no frame starts or ends during the measurement, the job looks steady, and its
  figures only hold for the current frame. There's a warning if its busy threads have a higher nice
  value than the process that started theirs, and the same for a long frame whose threads come and
  go. There's no warning behind a wrapper such as `timeout`, or if the script was reniced to the
  frame's value. Measure for longer than a frame to get lasting advice.
- **A long frame's own session.** It may be lowered, and that change ends with the frame.
- **Frames that set their own nice value.** They ignore the advice, which takes them to add to their
  starter's.
- **A frame that outlives the process that launched it.** It counts partly or wholly as other work.
- **A frame that has only just started.** A frame's shell that started in the measurement's last
  tenth of a second is taken to add what the step before it did. That frame's remaining steps can
  then be lowered too far, as by a `renice 13` where 5 was right.
- **An earlier renice.** A long frame that's no nicer than its script is taken to have added nothing
  to the script's value, unless shorter frames with its name show otherwise. If the script does use
  `nice`, later frames get less than was promised. A renderer that's never replaced, under a wrapper
  that alone was reniced, looks the same. Other jobs' figures then only hold once it's lowered too.
- **Work that begins or ends.** If work is idle at the start or the end of the measurement for
  clearly longer than it paused in between, it has begun or ended. If that could move a figure
  beyond the margin, there's no advice, and you're told to ask again. So frames that pause need an
  `--over` that spans a whole pause with work on both sides. It doesn't notice a change in the last
  0.15s, or a thread that only gets somewhat busier, and it takes work that stops and starts again
  to repeat.
- **One program at several nice values.** Later frames are taken to have the measured mix of those
  steps. There's no advice if whole rounds of them would move a figure beyond the margin, or might,
  where no whole round was seen. Use an `--over` that spans several. A step that never ran during
  the measurement isn't known, and the mix of steps that overlap or have other names isn't checked.
- **Starved jobs.** A job that waits for a processor nine tenths of the time runs too little to show
  its short sleeps. It's taken to want the most that fits the readings, and at least 0.10. If it
  would really use less, a rival that's lowered gets more than was promised.
- **Pauses and steps that don't keep their proportion.** A job is taken to keep its measured mix of
  work and pauses. A frame with a fixed amount of work takes longer once it's lowered, while its
  pause doesn't, so the job then gets more than was promised. A steady job that pauses can get less
  than was promised, and so can a frame that loads on one thread and renders on many.
- **A control group that's out of sight,** as when the tool runs in a container and the job doesn't.
  The job is taken to be in the outermost group that can be read, or in none. If the shares happen
  to match, the advice may be a renice that does nothing.
- **Very many threads.** To stay cheap, it rereads older threads a few at a time. Among hundreds
  that are asleep, it can miss one that wakes, works and ends within the measurement. Thousands of
  new threads a second are only followed roughly, and take much of a processor to watch. The less
  often a thread is read, the harder it is to see it wake, or take turns with another that's
  starved.

## What's proved

The proofs are about the model. They start from the threads and how long they were there, the
groups, priorities, capacity and measured shares. Where work comes and goes, threads that are alike
are predicted together, and the proofs are about their total. They cover runs that finish, and don't
rule out a panic. Three things that the rules below rely on are only tested:

- Working out those starting facts from the kernel's files.
- Guessing how later frames will start: which process starts them, what they add to its nice value,
  what was reniced earlier, and which groups last for just one frame. "Later frames" below means
  that guess.
- That running a command gives the share that's shown beside it. The margin doesn't check that
  either, since it only compares the model with the jobs as they are now.

The limits above include cases in which the last two are wrong.

**The predictions**

- No thread is predicted more than one processor for the time it was there, or more than it would
  use.
- A job's prediction is the sum of its own threads', and the rest is other work. Together they're no
  more than the machine's capacity.
- A group's threads are never predicted more than its quota. Pinned threads stay within each limit
  that was found for their processors, though finding those limits is only tested.
- At any one time, a thread is only predicted less than it would use if the machine, its quota or
  the processors that it's pinned to are used up, apart from rounding. It's only tested that the
  time is divided fairly, and that averaging over the measurement loses none.

**The suggestions**

- Each command names at least one thread or group, and lowers all that it names, from the priority
  that was read.
- A renice is only for one job's own threads, and never for a real-time or idle one. A group is only
  lowered if it holds a job's thread, and never to a negative nice value or a weight of 0.
- A job's remedy is a change to that job or to one of its groups. A plan changes no job, thread or
  group twice.
- A job that works frame by frame is only reniced by moving its threads down by the same number of
  steps from where later frames would be, stopping at 19, with the current frame set to match. That
  never raises later frames, and just bringing a long frame level with them leaves them as they
  would have been. A group that lasts for just one frame is never lowered. It's only tested that the
  commands leave out no thread, such as the starter.
- With `--nice N`, each job has an offer or a reason for none, and an offer never lowers a group or
  another job. A steady job gets one if it has a busy thread whose nice value is less than N, and
  that isn't real-time or idle. It's only tested that the busy threads are picked out rightly, that
  the reason for no offer is the right one, and that a frame-by-frame job gets an offer when it
  could.
- An offer either sets all of the job's threads that it can lower to N, or moves them down by the
  fewest steps that put every busy one at N or beyond in later frames. So some may end well beyond
  N. If later frames are at N or beyond already, it can only bring a long frame level with them.
  It's only tested that a steady job gets the first kind.
- A `renice` command has the intended value and exactly the intended threads' IDs. An `echo` has the
  new value and the group's own file. It's only tested that the file's path is quoted properly, that
  each command is in its place in the report, and that something is suggested when it would help.

**The margin**

- The margin is the stated percentage of the jobs' combined prediction, or 0.02 if that's more.
- If it's asked to measure, and can measure and print, the program exits with 0 if every job's gap
  is within the margin, and with 1 if not. It prints the report on that verdict, and nothing else.
- Within the margin, the report ends with the advice or with the reason for none. There's none just
  when a guess at what comes next is found to move a figure beyond the margin. Making those guesses,
  and working out how far the figures move, are only tested.
- Beyond the margin, the report has a line for each job that's outside, and no command or
  explanation is written at all. The wording, and the figures in the tables and those lines, are
  only tested.

The compiler also checks that the program writes no file and starts no other program.

## What's only tested

- The shares are tested to be the fair ones against the definition, a simulated scheduler and the
  kernel's rule for pinned threads. On one and on four processors of the real kernel, tests run the
  suggested commands and measure again. The test on four uses the default margin. It's skipped, and
  says so, if its jobs can't get four processors to themselves.
- The printed report is tested on generated machines. A fake shell runs each command, checks that it
  lowers the right work, and compares the new prediction with what the report promised.
- Following frames is tested against a simulated scheduler, where generated scripts get the
  suggested commands late and are measured again, and on one processor of the real kernel. That test
  also checks what the watching costs, and that 2,600 threads are answered in ten seconds.
- Earlier renices, work that begins or ends, steps with one name and starved jobs are tested on
  generated scripts under that scheduler, and on the real kernel.
- File calls are failed at random, and 180 real runs are made beside processes that keep ending, to
  test that no other process's end costs the report.
- The explanations are tested, and so is reading /proc, with odd names and threads that end
  meanwhile.
- Control groups are only tested against imitations of their files.
- The search is tested for how close it comes, and for keeping to `--changes`. It doesn't try every
  plan, but in small cases it's within 4 percentage points of doing so.

To check all of this yourself, run `stet prove --thorough` and `stet test --thorough --scripts`.

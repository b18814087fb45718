# Notes

## Open questions about the spec

- **What is a job?** Taken to be a process, its threads and its descendants, since renderers are
  often started by a script. A descendant that's named too is a job of its own.
- **A split of what?** Taken to be of the time that the named jobs get between them, and not of the
  whole machine.
- **Who states the margin?** The user may, and the report always does. It's 5% of the jobs' combined
  predicted share unless the user says otherwise.
- **Should a small job have a smaller margin?** Taken to be no. So beside a job that uses 60
  processors, one that's predicted 1.00 and gets 0.20 is within the margin, and gets advice. The
  alternative is a percentage of each job's own share, which would withhold advice more often.
- **What about a script that starts a renderer for each frame?** Only the threads that are there at
  the end are modeled. With frames of a second there's a gap and no advice, and the longer `--over`
  that the report suggests doesn't help. The alternative is to sample many times.
- **What if a job's control group is out of sight,** as when the tool runs in a container and the job
  doesn't? It's taken to be in the outermost group that can be read, or in none. If the shares
  happen to match, the advice may be a renice that does nothing. The alternative is to refuse.
- **Must a command still lower when it's run later?** Taken to be no. Commands set absolute values,
  so one that's run after somebody else has lowered the same thing further will raise it. The
  alternative is a longer command that checks the value first.
- **Should it apply its suggestions?** Taken to be no. It prints commands.
- **Do rounded figures have to fit the capacity too?** Taken to be no. Each is rounded to the
  nearest hundredth, so that equal jobs look equal, and three jobs on two processors show 0.67
  each.

## Rules that must always hold

1. No thread is predicted more than one processor.
2. The predicted shares never add up to more than the capacity available.
3. A suggestion never raises anyone's priority.
4. When a job's measured share is further from its prediction than the margin, I see the gap and get
   no advice.
5. Asking changes nothing on the machine.

## Other rules

- A thread is busy if it would use a hundredth of a processor or more. One that sleeps at times is
  taken to want what it would use if it never had to wait.
- Real-time threads are predicted what they got, and are never reniced. Nor are SCHED_IDLE ones.
- Time that a hypervisor takes isn't part of the capacity.
- A job's measured share includes its threads and children that ended during the measurement.
- A job with no busy thread that still got more than 0.02 beyond its threads' use is told that
  there's no telling what nice does for it, and not that it's asleep.
- It's an error if a job's own process ends during the measurement, or is named twice.
- Processes that are hidden from the user are left out, and so is this program.
- Explanations are withheld along with the advice, since they come from the same model.
- Nice "did nothing" if it changes the job's predicted share by a twentieth or less.
- Without `--split`, each job is offered the gentlest change that halves its share, or else the one
  that comes closest. These are alternatives, and aren't meant to be run together.
- With `--split`, the shortest plan wins among those within 2 percentage points of the best that was
  found. A plan is called close if every job is within 4 points.
- Only the named jobs' threads are reniced, and only groups that hold their work are lowered. The
  report warns if such a group also holds other busy threads.
- A session is never given a negative nice value, as that needs root.
- If a control group's path can't safely be shown, its command spells it with `printf` escapes.
- Control groups are looked for in /sys/fs/cgroup, or /sys/fs/cgroup/cpu for version 1.
- Where an affinity partly overlaps another or a quota, no time is left unused, but who gets it is
  only worked out roughly. Affinities are refused if they combine in more than 10,000 ways.

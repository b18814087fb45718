# Notes

## Rules that must always hold

1. No thread is predicted more than one processor for the time it was there.
2. The predicted shares never add up to more than the capacity available.
3. No command raises a priority from what was read, in the current frame or a later one.
4. When a job's measured share is further from its prediction than the margin, I see the gap and get
   no advice.
5. Asking changes nothing on the machine.
6. A change suggested for a job that was seen working frame by frame still gives the promised share
   in later frames.
7. Running what a job is offered for `--nice` gives it the share that's shown there.
8. No process's end costs me the report, unless I named it.
9. A job that waits for a processor nearly all the time is never taken to want almost nothing.
10. A script that I've reniced is only lowered further if its later frames need it. This rests on a
    guess: a long frame that's no nicer than its script is taken to have added nothing, unless
    shorter frames show otherwise.

## Other rules

These are the ones that neither SPEC.md nor README.md gives.

### Measuring

- It's an error if a job's own process ends during the measurement, or is named twice.
- Processes that are hidden from the user are left out, and so is this program.
- A job's measured share includes its threads and children that ended during the measurement. Time
  that a hypervisor takes isn't part of the capacity.
- A thread that sleeps at times is taken to want what it would use if it never had to wait. A
  real-time one is predicted what it got.
- A thread is starved if it waits for nine tenths of the time, and so are a job's threads that do
  between them. Only time that can't have been a wait then counts as sleep.
- Control groups are looked for in /sys/fs/cgroup, or /sys/fs/cgroup/cpu for version 1.
- Where an affinity partly overlaps another or a quota, no time is left unused, but who gets it is
  only worked out roughly. Affinities are refused if they combine in more than 10,000 ways.
- Watching mustn't push steady jobs beyond the margin, and eight jobs with 2,600 threads between
  them are answered within ten seconds.

### The report

- It always states the margin, which is the same for a small job as for a large one beside it.
- Each figure is rounded to the nearest hundredth, so the rounded ones needn't fit the capacity. For
  a frame-by-frame job, "Busy threads" is the average number at once, to one decimal.
- Explanations, and the warning about long frames, are withheld along with the advice.
- Nice "did nothing" if it changes the job's predicted share by a twentieth or less.
- A job with no busy thread that still got more than 0.02 beyond its followed threads' use is told
  that there's no telling what nice does for it, and not that it's asleep. Its offer has no figure.
- Missed work is never filled in from the measured share. It's blamed for a gap, with no suggestion
  of a longer `--over`, if there's enough of it to bring the gap within the margin: the job's own if
  it got more than predicted, and anyone's, other work's too, if it got less.
- Beyond the margin, if a job's own work began meanwhile, the report says so in place of the usual
  causes.

### Suggestions

- The shortest plan wins among those within 2 percentage points of the best that was found. A plan
  is called close if every job is within 4 points. All the renicing of one job is one change.
- An offer's figure is with the other jobs left as they are.
- A job's busy threads say whether it's at N already, or all of its threads if none is busy.
  Real-time and idle ones don't count. If a steady job's offer leaves busy ones beyond N, the report
  says so.
- The report warns if a group that's lowered also holds other busy threads.
- If a control group's path can't safely be shown, its command spells it with `printf` escapes.

### Frames

- Threads that came and went only make a job frame by frame if together they'd use a hundredth of a
  processor over the measurement. A process that only starts up and sleeps, as `sleep` does, isn't
  busy. What ended within a tenth of a second of starting is left out.
- The renicing of such a job has a command for each nice value, and names nothing that had ended by
  the end of the measurement. Commands for the current frame come last, the others still do their
  job if it ends first, and the report says which may then complain of a missing thread.
- A control group that holds only frames is lowered if at least two were seen in it and it's still
  there. Where frames make sessions, only the starter's or its ancestors' session is lowered.
- If nothing lasting would lower a job, the report says why, and has no command for it but the one
  that `--nice` asks for. Beside that renice, "no change would last" reads "no change to that would
  last", as it's only true of a frame's session or control group.
- If a starter can't go far enough to put later frames at N, the job is told so and gets no command.
- If one program runs at different nice values in turn and no whole round was seen, the mixes that
  are tried are those on each side of the first change and of the last.

### Long frames and earlier renices

- The warning about long frames only goes by processes of the same job. A frame-by-frame job gets it
  if its starter is nicer than one of its ancestors, or if it has a lasting busy thread that's nicer
  than the process that started its own, at a value that none of its short frames has.
- A frame that's older than the measurement is taken to have added no less than 0. If it's less nice
  than newer ones with its name, by no more than its starter's nice value, it adds what they do.
- In a frame-by-frame job, a lasting process that's less nice than its parent is a long frame that's
  behind its script's renice. So is a starter's busy thread that's less nice than the first thread,
  if the frames aren't. Any renice of the job brings it level with later frames, and may do just
  that. A plan leaves it alone only if `--changes` leaves no room.
- A sleeping first thread that alone was reniced, and whose frames didn't follow, stays where it is
  until the rest of its process passes it.
- Explanations and remedies start from what later frames would do with no change, except that a job
  whose own long frame is behind is taken as it is. The first table, and "Now" in a plan's, are of
  the measurement.

### Work that begins or ends

- Work has begun or ended if it's idle at that end of the measurement for longer than 0.15s plus one
  and a half times its longest pause in between. A lasting thread is also allowed twice the longest
  time between its readings. A second thread at once is other work than the first, and so on.
- Threads carry on each other's work if they have the same nice value, policy and affinity, and are
  in the same job. In other work they need the same starter.
- The figures that mustn't move beyond the margin are each job's predicted share and those that the
  advice states. They're worked out as if that work had been all along as it was at the end.

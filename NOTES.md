# Notes

## Rules that must always hold

1. No thread is predicted more than one processor for the time it was there.
2. The predicted shares never add up to more than the capacity available.
3. No command raises a priority from what was read, in the current frame or a later one.
4. When a job's measured share is further from its prediction than the margin, I see the gap and get
   no advice.
5. Asking changes nothing on the machine.
6. A change suggested for a job that was seen working frame by frame still gives the promised share
   in later frames.
7. Running what a job is offered for `--nice` gives it the share that's shown there.
8. No process's end costs me the report, unless I named it.
9. A job that waits for a processor nearly all the time is never taken to want almost nothing.
10. A script that I've reniced is only lowered further if its later frames need it. This rests on a
    guess: a long frame that's no nicer than its script is taken to have added nothing, unless
    shorter frames show otherwise.

## Other rules

### Settled by the owner

- A job is a process, its threads and its descendants. A descendant that's named too is a job of its
  own.
- A split is of the time that the named jobs get between them, and not of the whole machine.
- The user may state the margin, and the report always does. It's 5% of the jobs' combined predicted
  share unless the user says otherwise.
- A small job has the same margin as a large one beside it.
- A job whose control group is out of sight is taken to be in the outermost group that can be read,
  or in none.
- Commands set absolute values, so one that's run after somebody else has lowered the same thing
  further will raise it.
- It prints commands, and doesn't apply them.
- Each figure is rounded to the nearest hundredth, so the rounded ones needn't fit the capacity.
- With `--nice N`, a job that's beyond N gets no figure and no command. Where later frames differ,
  the least nice goes to N, and the rest beyond it.

### Frames

- Threads that start or end during the measurement compete for just the time they were there, in
  other work too. A prediction is the average over the measurement, pauses included.
- Work that lives half a second or longer is followed. Missed work is never filled in from the
  measured share. If it puts a job beyond the margin, the report says how much of it there was, and
  doesn't suggest a longer `--over`.
- A job works frame by frame if something busy was seen to start or end in it. "Busy threads" is
  then the average number at once, to one decimal, and the advice names its starter: the nearest
  process, the frame's own or an ancestor, that was there throughout.
- Advice is for later frames. They're taken to have the measured mix of work and pauses, and each
  step to add as much to its starter's nice value as it did, stopping at 19.
- All the renicing of one job is one change.
- Commands name nothing that had ended by the end of the measurement, and still do their job if the
  current frame ends first. The report says which may then complain of a missing thread.
- A session that a frame made for itself is never lowered. If nothing lasting would lower a job, the
  report says so and why, and has no command for it but the one that `--nice` asks for.
- A steady job whose busy threads have a higher nice value than the process of the job that started
  their process gets a warning that the figures only hold for the current frame.
- So does a frame-by-frame job whose starter is nicer than one of its ancestors in the job, or that
  has such a lasting thread at a nice value that none of its short frames has.
- Watching mustn't push steady jobs beyond the margin, and eight jobs with 2,600 threads between
  them are answered within ten seconds.
- Threads that came and went only make a job frame by frame if together they'd use a hundredth of a
  processor over the measurement. A process that only starts up and sleeps, as `sleep` does, isn't
  busy. What ended within a tenth of a second of starting is left out.
- A frame-by-frame job is reniced by moving all of its threads down by the same steps, with a
  command for each value. Commands for the current frame come last.
- A frame that's older than the measurement is taken to have added no less than 0. If it's less nice
  than newer ones with its name, by no more than its starter's nice value, it adds what they do.
- If one program runs at different nice values in turn, the advice is withheld where a figure would
  move beyond the margin with the mix of just the whole rounds of those steps. If there was no whole
  round, each side of the first change and of the last is tried.
- In a frame-by-frame job, a lasting process that's less nice than its parent is a long frame that's
  behind its script's renice. So is a starter's busy thread that's less nice than the first thread,
  if the frames aren't. Any renice of the job brings it level with later frames, and may do just
  that. A plan leaves it alone only if `--changes` leaves no room.
- A sleeping first thread that alone was reniced, and whose frames didn't follow, stays where it is
  until the rest of its process passes it.
- Explanations and remedies start from what later frames would do with no change, except that a job
  whose own long frame is behind is taken as it is. The first table, and "Now" in a plan's, are of
  the measurement.
- A control group that holds only frames is lowered if at least two were seen in it and it's still
  there. Where frames make sessions, only the starter's or its ancestors' session is lowered.
- Missed work is blamed for a gap if there's enough of it to bring the gap within the margin: the
  job's own if it got more than predicted, and anyone's, other work's too, if it got less.
- The warning about long frames is withheld along with the advice.

### Work that begins or ends

- Work has begun or ended if it's idle at that end of the measurement for longer than 0.15s plus one
  and a half times its longest pause in between. A lasting thread is also allowed twice the longest
  time between its readings. A second thread at once is other work than the first, and so on.
- Threads carry on each other's work if they have the same nice value, policy and affinity, and are
  in the same job. In other work they need the same starter.
- All advice is withheld if a job's predicted share, or one that the advice states, would move
  beyond the margin had that work been all along as it was at the end. The exit code is still 0.
- Beyond the margin, if a job's own work began meanwhile, the report says so in place of the usual
  causes.

### A chosen nice value

- `--nice N` takes a whole number from 0 to 19, and can't go with `--split`.
- Each job is offered a renice to N in place of its remedy, even if its share wouldn't change, and
  never a session or a control group. Each figure is with the other jobs left as they are.
- A job's busy threads say whether it's at N already, or all of its threads if none is busy.
  Real-time and idle ones don't count, and a job with only those is told that it gets no command.
- A steady job's renice names all of its threads that are short of N. If busy ones are beyond N,
  they stay there, and the report says so.
- For a frame-by-frame job, N is what later frames are to run at, so a starter that adds 5 goes to
  N - 5. If its starter can't go far enough, it's told so and gets no command.
- Beside a renice, "no change would last" reads "no change to that would last", as it's only true of
  a frame's session or control group.
- A job for which there's no telling what nice does gets its command without a figure.

### The rest

- A thread is busy if it would use a hundredth of a processor or more. One that sleeps at times is
  taken to want what it would use if it never had to wait.
- A thread is starved if it waits for nine tenths of the time, and so are a job's threads that do
  between them. Only time that can't have been a wait then counts as sleep, and they're taken to
  want at least a tenth of a processor.
- Real-time threads are predicted what they got, and are never reniced. Nor are SCHED_IDLE ones.
- Time that a hypervisor takes isn't part of the capacity.
- A job's measured share includes its threads and children that ended during the measurement.
- A job with no busy thread that still got more than 0.02 beyond its followed threads' use is told
  that there's no telling what nice does for it, and not that it's asleep.
- It's an error if a job's own process ends during the measurement, or is named twice.
- Processes that are hidden from the user are left out, and so is this program.
- Explanations are withheld along with the advice, since they come from the same model.
- Nice "did nothing" if it changes the job's predicted share by a twentieth or less.
- Without `--split` or `--nice`, each job is offered the gentlest change that halves its share, or
  else the one that comes closest. These are alternatives, and aren't meant to be run together.
- With `--split`, the shortest plan wins among those within 2 percentage points of the best that was
  found. A plan is called close if every job is within 4 points.
- Only the named jobs' threads are reniced, and only groups that hold their work are lowered. The
  report warns if such a group also holds other busy threads.
- A session is never given a negative nice value, as that needs root.
- If a control group's path can't safely be shown, its command spells it with `printf` escapes.
- Control groups are looked for in /sys/fs/cgroup, or /sys/fs/cgroup/cpu for version 1.
- Where an affinity partly overlaps another or a quota, no time is left unused, but who gets it is
  only worked out roughly. Affinities are refused if they combine in more than 10,000 ways.

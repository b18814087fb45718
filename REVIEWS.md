# Reviews

Bugs 1, 2, 4 and 6 have since been mended, and so has the owner's item 4.

## 2027-01-09, of 78830a8

I read all of the program, and ran the built tool on a real kernel with four processors. Where it
gave advice, I ran the commands and measured the jobs again, without the tool.

These were right: steady jobs in one session and in several, on one processor and on four; pinned
and overlapping affinities; an idle policy; work too brief to follow; a job inside another; a job
that ends, or whose first thread has; names with brackets, newlines and Japanese; bad options; and a
full output device. Eight jobs with 2,600 busy threads took 4 s. The slowest search took 29 s, for
eight frame-by-frame jobs with `--over 30s --changes 7`. I didn't try control groups, since none may
be made here, or real-time threads.

Below, job A and its rival B are in one session and pinned to one processor. B is one busy thread,
at nice 0 unless it says otherwise. In bugs 1 to 3 the tool says that the measurements are within
the margin of 0.05, exits with 0, and gives no warning. The rules are those of NOTES.md.

### Bug 1. After an earlier renice, a frame-by-frame job's advice misses its later frames

**Input.** A is `while :; do render; done`. Each `render` takes 10 s, and does its work in one new
thread after another, for a second each. During the first `render`, the member runs `renice 10 -p A`
on the script, and sees nothing change. They then run `why-nice A B --nice 10`.

**Right answer.** Later frames start at nice 10 already, so only the current one needs a renice, and
A then keeps 0.10 (rules 6 and 7).

**What it did.** It said "It works frame by frame" and "At nice 10 it would get 0.10", and its
commands included `renice 19 -p A`. From the next frame on, A ran at nice 19 and got **0.01**. A
member can't undo that without root. `--split 1:9` gave the same commands and result.

Two more ways to see it:

- Renice the running `render`'s threads to 10, and not the script. With no option, it says "This
  would bring it down to 0.04", and renices the script to 4. Later frames got **0.29**. With
  `--nice 10` it says "It's at nice 10 already", and later frames got 0.50, at nice 0.
- A is `xargs -P2` with single-threaded frames of 1 s, and one of 8 s that spans the measurement.
  Renice `xargs` to 10 once the long one has begun. `--nice 10` promises 0.11, at "nice 10 to 19",
  and renices `xargs` to 19. All later frames ran at 19, and got **0.03**.

### Bug 2. Two steps of a frame that have one name are taken to have one nice value

**Input.** A is `while :; do python3 render.py; nice -n 10 python3 encode.py; done`, where each step
is busy for a second. Run `why-nice A B --split 1:1`. The first table is right: nice "0 to 10", and
about 0.30 against 0.70.

**Right answer.** A plan whose "Expected" comes true in later frames (rule 6), or else no promise.

**What it did.** It depends on which step ran last.

- It said "The jobs are already close to the requested split", above a table whose "Now" was 29% and
  71%. The jobs went on at **0.27 and 0.73**.
- Started a second later, it gave `renice 10 -p B` for 50% each. They then got **0.70 and 0.30**.
- With `--nice 10`, and another program in place of `python3`, it told A "It's at nice 10 already",
  though half of its time is at nice 0.

NOTES.md does say that programs are told apart by name, but README.md's limits don't, and every
Python script that's started this way has the same name.

### Bug 3. A steady job that pauses is promised a share that it doesn't get

**Input.** A is one thread that does 50 ms of work and then sleeps for 50 ms, over and over, as when
it waits for a disk or a GPU. B is at nice 19. Run `why-nice A B --nice 19`.

**Right answer.** About 0.33, since A then gets half of the processor while it's awake, and its
sleeps are as long as before (rule 7). So nice does work for A.

**What it did.** It said "Nice would do nothing, because even at nice 19 the job outweighs what's
waiting beside it", and "At nice 19 it would get 0.50". After that renice, A got **0.34**.

- With B at nice 10 and `--nice 10`, it promised 0.49, and A got 0.33.
- `--split 1:2` said "Found no way to come nearer", though `renice 19 -p A` gives just that split.
- Threads that wait for each other do it too. With B at nice 19, four busy Python threads were
  promised 0.80 at nice 19, and got 0.60.

README.md's limit on pauses is only about frames, and about getting more than was promised.

### Bug 4. It sometimes gives up when an unrelated process ends

**Input.** A and B are steady. On the other processors, 40 shells that aren't named run
`while :; do sleep 0.005; done`. Run `why-nice A B` a few dozen times.

**Right answer.** The usual report, every time. Only the end of a job's own process is an error.

**What it did.** 5 of 55 runs printed no report, and exited with 2 and
`why-nice: /proc/N/task/N: the system reported an error`. With four such shells, 2 of 400 runs of
1 s did. I first saw it on a quiet machine, where A started a process every 20 ms, but 150 more runs
of that didn't repeat it.

### For the owner to decide

README.md or NOTES.md names each of these gaps, but they can hurt a user.

1. **Should a job's main renderer be sent beyond N for the sake of a small helper?** This is open
   question 2. A's renderer was at nice 10 already, and its script ran 0.15 s of work at nice 0
   about every second. `--nice 10` reniced the renderer to 19, for "At nice 10 it would get 0.03".
   The figure came true, and the report did say "10 to 19". With everything at 10, the tool
   predicted 0.11.
2. **Should the report say that it assumes frames add to their starter's value?** Frames that set
   their own, by `renice 5 -p $$`, were promised 0.10 by `--nice 10`. They stayed at nice 5, and got
   0.25, with no warning.
3. **Should every steady-looking script get the warning about long frames?** A script ran frames of
   7 s by `nice -n 5`, and had been reniced to 5 during one. `--nice 10` promised 0.10 with no
   warning, and later frames ran at 15 and got 0.03.

Pauses that don't keep their proportion did little harm: 0.07 for a promised 0.04, and 0.12 for
0.10. On several processors, each promise that I tried came true to within the margin.

## 2027-01-09, a second review, of b12a39f

The code is the same as above, so bugs 1 to 4 stand, and the numbers go on from there. I read the
program again, tried what that review hadn't on the real kernel, and ran the suggested commands.

These were right: real-time threads, as a rival, as frames and filling a processor; a session whose
threads are pinned to different processors; sessions of unequal size on four processors; the tool
itself in a session at nice 19 on a full machine; 5,000 sleeping processes; 40 jobs in one split;
names that aren't UTF-8; and the largest `--changes` and `--split`. Twelve frame-by-frame jobs with
`--over 10m` took 42 MB, and were answered 48 s after the measurement. Control groups are still
untried.

A and B are set up as above, unless it says otherwise. In each bug the tool says that the
measurements are within the margin, exits with 0, and gives no warning.

### Bug 5. A frame that loads on one thread and renders on many gets far less than was promised

**Input.** A is `while :; do render; done`. Each `render` does 0.5 s of work on one thread, and then
shares 0.95 s of work among 16 new threads. It never pauses, and every frame is the same. Run
`why-nice A B --nice 10 --over 8s`, which spans four frames.

**Right answer.** About 0.22, or else no promise (rules 6 and 7). Once A is lowered, the step on one
thread slows down much more than the other, and so takes up more of each frame.

**What it did.** It said "At nice 10 it would get 0.37". After its commands, A got **0.22** over the
next 40 s. With `--split 1:2 --over 20s`, it expected 33% and 67%, and they got **0.19 and 0.81**.
A member can't undo that without root.

README.md's limit on the mix of work is only about pauses, and about getting more than was promised.

### Bug 6. A job that's starved at nice 19 is often taken to want almost nothing

**Input.** A is four busy threads at nice 0. B is one thread at nice 19, which sleeps for 50 µs after
each 5 ms of work, so it would use nearly a whole processor. Run `why-nice A B --nice 19` a few
times.

**Right answer.** Every time, that nice would work for A, and that at nice 19 it would get 0.80. That
is what it got. NOTES.md says that a thread "is taken to want what it would use if it never had to
wait".

**What it did.** Six runs on the same two jobs promised A 0.79, **0.92, 0.86, 0.95, 0.92 and 0.96**.
Two of them said "Nice would do nothing, because nothing else is waiting for the time that this job
gets", while B was waiting for nearly all of the time.

- `--split 4:1` is just what `renice 19` on A gives. Three of five runs missed it. Two gave a plan
  that "falls short", as in "B has too few busy threads to use more than 0.04", and one "Found no
  way to come nearer".
- With 16 threads in A, two of six runs gave B 0 busy threads, and said "**Nice 19 did nothing,
  because the job is hardly using a processor**". Nice 19 is the very reason that it gets so little.
- It happens with real writes too. B was a Python loop that compresses a block, writes and syncs,
  and uses 0.97 when alone. Three of eight runs promised A 0.97 or 0.98, and it got 0.80.
- On four processors, with 16 threads in A and four in B, it promised from 3.34 to 3.61. A got 3.20.

Unlike in bug 3, the pauses are too short to matter to the shares, and the answer changes from one
run to the next.

### Bug 7. A long frame's own session is lowered, and the change ends with that frame

**Input.** A and B each have a session. A is `while :; do setsid -w render; done`, where each
`render` takes 10 s and does its work in one new thread after another, for a second each. Early in a
frame, run `why-nice A B --split 1:3`.

**Right answer.** No command for that session, or a warning that it won't last. NOTES.md says "A
session that a frame made for itself is never lowered", and README.md that "the report says so".

**What it did.** It said "It works frame by frame", gave `echo 5 > /proc/RENDER/autogroup` for the
session "including what starts there later", and expected 25% and 75%. That held until the frame
ended. From the next frame on, they got **0.50 and 0.50**. The remedy with no option did the same,
for a frame that's a shell which runs eight programs of a second each.

README.md's limit on long frames is only about jobs that look steady, and this one doesn't.

### Bug 8. A frame that outlives its launcher is counted partly as the job's and partly as other work

**Input.** A is `while :; do sh -c 'render & sleep 0.3'; sleep 0.7; done`, where each `render` is busy
for a second. So one is always running, and B gets 0.50. Run `why-nice A B --split 1:1`.

**Right answer.** If the renders are A's, then A has 0.50 and the split is met already. If each one
leaves the job when its launcher ends, A has about 0.15.

**What it did.** It showed neither: A was measured at **0.32**, with 0.16 as other work. It gave
`renice 2 -p B` for 51% and 49%. B then fell to **0.39**, and left the rest to the renders.

### More for the owner to decide

These follow README.md or NOTES.md, but they can hurt a user.

4. **Should one start or end be enough to set the mix for good?** A was
   `sleep 1.5; render`, just started, and `render` then ran without a pause. `--split 1:1` took A to
   work half of the time, and gave `renice 19 -p B` for 49% and 51%. They got **0.98 and 0.01**.
   Other work does it too: when an unnamed rival started 2 s into the measurement, a steady job was
   promised 0.70 at nice 10, and got 0.10. Neither report had a warning.
5. **Should the warning about long frames look past a wrapper?** A script ran frames of 8 s by
   `nice -n 5 timeout 600 render`. The renderer's parent is then at nice 5 too, so there was no
   warning. `--nice 10` promised 0.10, and later frames got 0.03.
6. **Should a job be called asleep when it starts its frames in the background?** A was
   `while :; do (render &); sleep 1; done`, so no frame stays its descendant. It was told "Nice would
   do nothing, because the job is hardly using a processor". Yet its `renice 10` lowered its later
   frames, and took B from 0.50 to 0.90.

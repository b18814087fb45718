# Reviews

## 2027-01-09, of 78830a8

I read all of the program, and ran the built tool on a real kernel with four processors. Where it
gave advice, I ran the commands and measured the jobs again, without the tool.

These were right: steady jobs in one session and in several, on one processor and on four; pinned
and overlapping affinities; an idle policy; work too brief to follow; a job inside another; a job
that ends, or whose first thread has; names with brackets, newlines and Japanese; bad options; and a
full output device. Eight jobs with 2,600 busy threads took 4 s. The slowest search took 29 s, for
eight frame-by-frame jobs with `--over 30s --changes 7`. I didn't try control groups, since none may
be made here, or real-time threads.

Below, job A and its rival B are in one session and pinned to one processor. B is one busy thread,
at nice 0 unless it says otherwise. In bugs 1 to 3 the tool says that the measurements are within
the margin of 0.05, exits with 0, and gives no warning. The rules are those of NOTES.md.

### Bug 1. After an earlier renice, a frame-by-frame job's advice misses its later frames

**Input.** A is `while :; do render; done`. Each `render` takes 10 s, and does its work in one new
thread after another, for a second each. During the first `render`, the member runs `renice 10 -p A`
on the script, and sees nothing change. They then run `why-nice A B --nice 10`.

**Right answer.** Later frames start at nice 10 already, so only the current one needs a renice, and
A then keeps 0.10 (rules 6 and 7).

**What it did.** It said "It works frame by frame" and "At nice 10 it would get 0.10", and its
commands included `renice 19 -p A`. From the next frame on, A ran at nice 19 and got **0.01**. A
member can't undo that without root. `--split 1:9` gave the same commands and result.

Two more ways to see it:

- Renice the running `render`'s threads to 10, and not the script. With no option, it says "This
  would bring it down to 0.04", and renices the script to 4. Later frames got **0.29**. With
  `--nice 10` it says "It's at nice 10 already", and later frames got 0.50, at nice 0.
- A is `xargs -P2` with single-threaded frames of 1 s, and one of 8 s that spans the measurement.
  Renice `xargs` to 10 once the long one has begun. `--nice 10` promises 0.11, at "nice 10 to 19",
  and renices `xargs` to 19. All later frames ran at 19, and got **0.03**.

### Bug 2. Two steps of a frame that have one name are taken to have one nice value

**Input.** A is `while :; do python3 render.py; nice -n 10 python3 encode.py; done`, where each step
is busy for a second. Run `why-nice A B --split 1:1`. The first table is right: nice "0 to 10", and
about 0.30 against 0.70.

**Right answer.** A plan whose "Expected" comes true in later frames (rule 6), or else no promise.

**What it did.** It depends on which step ran last.

- It said "The jobs are already close to the requested split", above a table whose "Now" was 29% and
  71%. The jobs went on at **0.27 and 0.73**.
- Started a second later, it gave `renice 10 -p B` for 50% each. They then got **0.70 and 0.30**.
- With `--nice 10`, and another program in place of `python3`, it told A "It's at nice 10 already",
  though half of its time is at nice 0.

NOTES.md does say that programs are told apart by name, but README.md's limits don't, and every
Python script that's started this way has the same name.

### Bug 3. A steady job that pauses is promised a share that it doesn't get

**Input.** A is one thread that does 50 ms of work and then sleeps for 50 ms, over and over, as when
it waits for a disk or a GPU. B is at nice 19. Run `why-nice A B --nice 19`.

**Right answer.** About 0.33, since A then gets half of the processor while it's awake, and its
sleeps are as long as before (rule 7). So nice does work for A.

**What it did.** It said "Nice would do nothing, because even at nice 19 the job outweighs what's
waiting beside it", and "At nice 19 it would get 0.50". After that renice, A got **0.34**.

- With B at nice 10 and `--nice 10`, it promised 0.49, and A got 0.33.
- `--split 1:2` said "Found no way to come nearer", though `renice 19 -p A` gives just that split.
- Threads that wait for each other do it too. With B at nice 19, four busy Python threads were
  promised 0.80 at nice 19, and got 0.60.

README.md's limit on pauses is only about frames, and about getting more than was promised.

### Bug 4. It sometimes gives up when an unrelated process ends

**Input.** A and B are steady. On the other processors, 40 shells that aren't named run
`while :; do sleep 0.005; done`. Run `why-nice A B` a few dozen times.

**Right answer.** The usual report, every time. Only the end of a job's own process is an error.

**What it did.** 5 of 55 runs printed no report, and exited with 2 and
`why-nice: /proc/N/task/N: the system reported an error`. With four such shells, 2 of 400 runs of
1 s did. I first saw it on a quiet machine, where A started a process every 20 ms, but 150 more runs
of that didn't repeat it.

### For the owner to decide

README.md or NOTES.md names each of these gaps, but they can hurt a user.

1. **Should a job's main renderer be sent beyond N for the sake of a small helper?** This is open
   question 2. A's renderer was at nice 10 already, and its script ran 0.15 s of work at nice 0
   about every second. `--nice 10` reniced the renderer to 19, for "At nice 10 it would get 0.03".
   The figure came true, and the report did say "10 to 19". With everything at 10, the tool
   predicted 0.11.
2. **Should the report say that it assumes frames add to their starter's value?** Frames that set
   their own, by `renice 5 -p $$`, were promised 0.10 by `--nice 10`. They stayed at nice 5, and got
   0.25, with no warning.
3. **Should every steady-looking script get the warning about long frames?** A script ran frames of
   7 s by `nice -n 5`, and had been reniced to 5 during one. `--nice 10` promised 0.10 with no
   warning, and later frames ran at 15 and got 0.03.

Pauses that don't keep their proportion did little harm: 0.07 for a promised 0.04, and 0.12 for
0.10. On several processors, each promise that I tried came true to within the margin.

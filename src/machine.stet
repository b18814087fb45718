// What the model knows about a machine: its threads, how they're grouped, and the time on offer.
import ./fair { Share, one_processor }
import ./limits { Limit }
import ./priority { GroupPriority, Nice, Policy, highest_nice, lowest_nice }

part later_nice

pub type ThreadShare = Int where 0 <= it <= one_processor

// A processor has less than its full capacity if a hypervisor takes some of its time.
pub data Processor { number: Int, capacity: ThreadShare }

// The process that started a thread's process, in the same job.
pub data Parent { process: Int, name: Text, nice: Nice }

// One thread, or several that are alike, such as the threads of one frame after another.
pub data Thread {
  ids: Frozen<List<Int>>,       // of those that were there at the end of the measurement
  counts: Frozen<List<Size>>,   // how many were there in each of the machine's phases
  job: Size?,                   // its position in the machine's jobs, or none if it's other work
  groups: List<Size>,           // positions in the machine's groups, from the outermost inward
  affinity: Frozen<List<Int>>,  // the numbers of the processors that it may run on
  policy: Policy,
  nice: Nice,
  want: ThreadShare,  // what each would use while it's there, if it never had to wait
  origin: Origin = :steady,
  lowered_from: Frozen<Parent>? = none,  // set if it, or its starter, is nicer than this one
  leads_to_frames: Bool = false,         // whether it lasted, in a starter or in an ancestor of one
}

pub fn Thread.want_in(self, phase: Size) -> Share { @want * @counts[phase] }

pub fn Thread.peak_want(self) -> Share { @want * (@counts.max() else 0) }

// A phase is all of the time for which the same threads were there. This is how long each lasted,
// in any unit. Steady work has just one.
pub type Phases = List<PhaseLength> where it.size > 0

pub type PhaseLength = Int where it > 0

// A session or a control group, which competes for time as one.
pub data Group {
  name: Text,
  file: Text,  // where its priority is set
  priority: GroupPriority,
  quota: Share? = none,
  lifetime: Lifetime = :lasting,
}

// Whether later frames will be in a group too.
pub type Lifetime =
  | lasting
  | frame_session  // A frame made it for itself, as later ones will.
  | passing        // It may only be one frame's.

pub fn Group.is_session(self) -> Bool { @priority is :session_nice(_) }

// A process that the user named, with its descendants.
pub data Job {
  process: Int,
  name: Text,
  measured: Share,
  missed: Share = 0,  // the part of that which went to work too brief to follow
}

pub data Machine {
  processors: List<Processor>,
  jobs: List<Job>,
  groups: List<Group>,
  threads: List<Thread>,  // `Machine.new` puts the threads of each group next to each other.
  phases: Phases,
  limits: List<Limit>,
  other_missed: Share = 0,  // what went to other work that was too brief to follow
  outlooks: List<Outlook> = [],
}

// Why the measurement may not show what comes next.
pub type Doubt =
  | turnover          // Work began or ended.
  | steps(job: Size)  // It ran one program at different nice values in turn.

// What may come next instead. It has the same jobs and groups as the machine that was measured.
pub data Outlook { doubt: Doubt, machine: Frozen<Machine> }

pub fn Machine.new(
  take processors: List<Processor>,
  take jobs: List<Job>,
  take groups: List<Group>,
  take threads: List<Thread>,
  take phases: Phases = [1],
) -> Machine {
  threads.sort_with((a, b) => a.groups < b.groups)
  crowded = limits.crowded(processors, groups, threads)
  Machine { processors, jobs, groups, threads, phases, limits: crowded }
}

pub fn Machine.capacity(self) -> Share {
  claim result <= @processors.size * one_processor

  @processors.sum(processor => processor.capacity)
}

// Adds up how long each of these threads was there, in the units of the phases.
pub fn Machine.time_there(self, thread: Thread) -> Size {
  var time = 0
  for phase, length in @phases { time += length * thread.counts[phase] }
  time
}

// Returns how many of the threads were there at once, on average.
pub fn Machine.average_count(self, threads: [Thread]) -> F64 {
  F64(threads.sum(thread => @time_there(thread))) / F64(@phases.sum())
}

// Rounds that average, but not to 0 if there were any.
pub fn Machine.whole_count(self, threads: [Thread]) -> Size {
  if threads.is_empty() { return 0 }
  max(@average_count(threads).round().to_int() else panic("an average is finite"), 1)
}

// Returns what they would use, on average over the whole measurement.
pub fn Machine.average_want(self, thread: Thread) -> Share {
  thread.want * @time_there(thread) / @phases.sum()
}

// A hundredth of a processor, which is the least that a report shows.
pub const noticeable = one_processor / 100

pub fn Thread.is_busy(self) -> Bool { @want >= noticeable }

// If a job's work is spread too thinly for any one thread to be busy, all that have some count.
pub fn Machine.busy_threads(self, job: Size) -> List<Thread> {
  claim every thread in result { thread.job == job and @threads.has(thread) }

  awake = @threads.filter(thread => thread.job == job and thread.want > 0)
  busy = awake.filter(thread => thread.is_busy())
  if busy.is_empty() and @want_of(job) >= noticeable { awake } else { busy }
}

pub fn Machine.works_in_frames(self, job: Size) -> Bool {
  @threads.any(thread => thread.job == job and thread.is_frame())
}

// Says whether a job's script was reniced after a long frame had begun.
pub fn Machine.has_frame_behind(self, job: Size) -> Bool {
  @threads.any(thread => {
    thread.job == job
      and not thread.is_frame()
      and thread.policy is :normal
      and thread.ids.size > 0
      and (thread.is_busy() or thread.leads_to_frames)
      and thread.nice < thread.later_nice()
  })
}

// Returns the machine as it will be in later frames, if nothing is changed.
pub fn Machine.later(take self) -> Machine {
  for edit thread in @threads { thread.nice = thread.later_nice() }
  self
}

// The same, but a job whose long frame is behind stays as it is, since that's what its owner sees.
pub fn Machine.later_for(self, job: Size) -> Machine {
  var later = @later()
  if not @has_frame_behind(job) { return later }

  for at, thread in @threads {
    if thread.job == job { later.threads[at].nice = thread.nice }
  }

  later
}

// Returns a machine with about the same shares and at most `size` phases. It keeps those that
// evenly spaced instants fall in, each for as long as the instants that it got.
pub fn Machine.sketch(take self, size: PhaseLength) -> Machine {
  if @phases.size <= size { return self }

  whole = @phases.sum()
  var kept = List<Size>(), lengths = List<PhaseLength>(), elapsed = 0, taken = 0

  // With similar phases next to each other, each kind gets its part of the instants.
  order = List
    .filled_by(@phases.size, phase => Size(phase))
    .sorted_by(phase => @threads.map(thread => thread.counts[phase]))
  for phase in order {
    elapsed += @phases[phase]
    instants = (elapsed * size + whole / 2) / whole - taken
    if instants == 0 { continue }
    kept.push(phase)
    lengths.push(instants)
    taken += instants
  }

  for edit thread in @threads {
    thread.counts = Frozen.of(kept.map(phase => thread.counts[phase]))
  }

  @phases = lengths
  self
}

// Returns the processes that start a job's frames, leaving out any that only start idle helpers.
pub fn Machine.starters(self, job: Size) -> List<Starter> {
  var frames = @busy_threads(job).filter_map(thread => thread.frame())
  if frames.is_empty() {
    frames = @threads.filter(thread => thread.job == job).filter_map(thread => thread.frame())
  }

  Set.of(frames.map(frame => copy frame.starter.value)).keys()
}

// Returns what a job's threads would use if they never had to wait.
pub fn Machine.want_of(self, job: Size) -> Share {
  @threads.filter(thread => thread.job == job).sum(thread => @average_want(thread))
}

// The kernel's counters are too coarse to measure more finely than this.
pub const resolution = 20_000

// Returns the part of a measurement that's not accounted for, or 0 if that may be an error in it.
pub fn clear_excess(measured: Share, accounted_for: Share) -> Share {
  excess = measured - accounted_for
  if excess > max(resolution, measured / 20) { excess } else { 0 }
}

// Says whether a job got clearly more than the threads that were followed could have used.
pub fn Machine.has_unseen_work(self, job: Size) -> Bool {
  clear_excess(@jobs[job].measured, @want_of(job)) > 0
}

// Returns the threads that characterize a job, which are its busy ones if it has any.
pub fn Machine.main_threads(self, job: Size) -> List<Thread> {
  busy = @busy_threads(job)
  if busy.is_empty() { @threads.filter(thread => thread.job == job) } else { busy }
}

// Returns the main threads that nice ranks, which leaves out real-time and idle ones.
pub fn Machine.ranked_threads(self, job: Size) -> List<Thread> {
  @main_threads(job).filter(thread => thread.policy is :normal)
}

// Returns the groups that directly hold a job's main threads. Of the sessions that frames make for
// themselves, the first stands for them all.
pub fn Machine.innermost_groups(self, job: Size) -> List<Size> {
  groups = Set.of(@main_threads(job).filter_map(thread => thread.groups.last())).keys()
  stand_in = groups.first_where(group => @groups[group].lifetime is :frame_session)
  groups.filter(group => @groups[group].lifetime is not :frame_session or group == stand_in)
}

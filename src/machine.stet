// What the model knows about a machine: its threads, how they're grouped, and the time on offer.
import ./fair { Share, one_processor }
import ./limits { Limit }
import ./priority { GroupPriority, Nice, Policy }

pub type ThreadShare = Int where 0 <= it <= one_processor

// A processor has less than its full capacity if a hypervisor takes some of its time.
pub data Processor { number: Int, capacity: ThreadShare }

pub data Thread {
  id: Int,
  job: Size?,                   // its position in the machine's jobs, or none if it's other work
  groups: List<Size>,           // positions in the machine's groups, from the outermost inward
  affinity: Frozen<List<Int>>,  // the numbers of the processors that it may run on
  policy: Policy,
  nice: Nice,
  want: ThreadShare,  // what it would use if it never had to wait for a processor
}

// A session or a control group, which competes for time as one.
pub data Group {
  name: Text,
  file: Text,  // where its priority is set
  priority: GroupPriority,
  quota: Share? = none,
}

// A process that the user named, with its descendants.
pub data Job { process: Int, name: Text, measured: Share }

pub data Machine {
  processors: List<Processor>,
  jobs: List<Job>,
  groups: List<Group>,
  threads: List<Thread>,  // `Machine.new` puts the threads of each group next to each other.
  limits: List<Limit>,
}

pub fn Machine.new(
  take processors: List<Processor>,
  take jobs: List<Job>,
  take groups: List<Group>,
  take threads: List<Thread>,
) -> Machine {
  threads.sort_with((a, b) => a.groups < b.groups)
  Machine { limits: limits.crowded(processors, groups, threads), processors, jobs, groups, threads }
}

pub fn Machine.capacity(self) -> Share {
  claim result <= @processors.size * one_processor

  @processors.sum(processor => processor.capacity)
}

// A hundredth of a processor, which is the least that a report shows.
pub const noticeable = one_processor / 100

pub fn Thread.is_busy(self) -> Bool { @want >= noticeable }

// If a job's work is spread too thinly for any one thread to be busy, all that have some count.
pub fn Machine.busy_threads(self, job: Size) -> List<Thread> {
  claim every thread in result { thread.job == job and @threads.has(thread) }

  awake = @threads.filter(thread => thread.job == job and thread.want > 0)
  busy = awake.filter(thread => thread.is_busy())
  if busy.is_empty() and awake.sum(thread => thread.want) >= noticeable { awake } else { busy }
}

// Returns what a job's threads would use if they never had to wait.
pub fn Machine.want_of(self, job: Size) -> Share {
  @threads.filter(thread => thread.job == job).sum(thread => thread.want)
}

// The kernel's counters are too coarse to measure more finely than this.
pub const resolution = 20_000

// Says whether a job got clearly more than its threads account for. The model only has those that
// were there at the end of the measurement.
pub fn Machine.has_unseen_work(self, job: Size) -> Bool {
  measured = @jobs[job].measured
  measured - @want_of(job) > max(resolution, measured / 20)
}

// Returns the threads that characterize a job, which are its busy ones if it has any.
pub fn Machine.main_threads(self, job: Size) -> List<Thread> {
  busy = @busy_threads(job)
  if busy.is_empty() { @threads.filter(thread => thread.job == job) } else { busy }
}

// Returns the groups that directly hold a job's main threads.
pub fn Machine.innermost_groups(self, job: Size) -> List<Size> {
  Set.of(@main_threads(job).filter_map(thread => thread.groups.last())).keys()
}

// Builds small machines, stints and readings for the tests.
import ./changes { Change }
import ./commands
import ./fair { Share, one_processor }
import ./machine { Group, Job, Machine, Phases, Processor, Thread, ThreadShare }
import ./priority { Nice, Policy }
import ./procfs { Stat, Status, Times }
import ./sample { ThreadReading }
import ./timeline { Millis, Span, Stint }

// Some threads that are alike.
pub data Work {
  job: Size?,
  threads: Size = 1,
  groups: List<Size> = [],
  pinned: List<Int>? = none,
  nice: Nice = 0,
  policy: Policy = :normal,
  want: ThreadShare = one_processor,
  counts: List<Size> = [1],  // how many each of them stands for, in each phase
}

// Returns sessions with these nice values.
pub fn sessions(nices: [Nice]) -> List<Group> {
  List.filled_by(nices.size, at => Group {
    name: "session {at}",
    file: "/proc/{100 * (at + 1)}/autogroup",
    priority: :session_nice(nices[at]),
  })
}

// Job 0 is process 100, and its threads are 100, 101 and so on. Job 1 is process 200.
pub fn machine_with(
  processors: Size,
  groups: [Group],
  work: [Work],
  phases: Phases = [1],
) -> Machine {
  var jobs = List<Job>(), threads = List<Thread>()
  for Work { job, threads: count, groups: within, pinned, nice, policy, want, counts } in work {
    affinity = Frozen.of(pinned else List.filled_by(processors, number => number))
    if job is some(position) {
      while jobs.size <= position {
        jobs.push(Job { process: 100 * (jobs.size + 1), name: "render", measured: 0 })
      }
    }

    first_id = if job is some(position) { jobs[position].process } else { 9000 }
    for _ in 0..count {
      id = first_id + threads.count(thread => thread.job == job)
      threads.push(Thread {
        ids: Frozen.of([id]),
        counts: Frozen.of(counts),
        job,
        groups: within,
        affinity,
        nice,
        policy,
        want,
      })
    }
  }

  online = List.filled_by(processors, number => Processor { number, capacity: one_processor })
  Machine.new(online, jobs, groups, threads, phases)
}

// Returns what a change to a steady job or to a group is printed as.
pub fn command_text(machine: Machine, change: Change) -> Text {
  commands.lasting(machine, change).map(command => commands.text(machine, command)).join("\n")
}

// Rounds shares to hundredths of a processor.
pub fn hundredths(shares: [Share]) -> List<Int> { shares.map(share => (share + 5000) / 10_000) }

pub fn stint(from: Millis, to: Millis, work: Work = Work { job: 0 }) -> Stint {
  Stint { thread: machine_with(1, [], [work]).threads[0], span: Span { from, to } }
}

// The nanoseconds in a millisecond.
pub const ms = 1_000_000

// A thread that started in the tick from 1,000 to 1,010 ms.
pub const asleep = Stat {
  name: "render",
  is_runnable: false,
  has_exited: false,
  parent: 1,
  session: 1,
  ticks: 0,
  nice: 0,
  started: 100,
  policy: :normal,
}

pub const runnable = Stat { ..asleep, is_runnable: true }

// Reads a thread of process 10.
pub fn reading(
  at_ms: Int,
  stat: Stat,
  ran_ms: Int,
  waited_ms: Int = 0,
  sleeps: Int = 0,
) -> ThreadReading {
  ThreadReading {
    at: at_ms * ms,
    process: 10,
    stat,
    times: Times { ran: ran_ms * ms, waited: waited_ms * ms },
    status: Status { sleeps, affinity: [0] },
  }
}

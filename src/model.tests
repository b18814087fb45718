import ./machine { PhaseLength, ThreadShare }
import ./priority { Nice }
import ./examples { Work, hundredths, machine_with, sessions }

fn predicted(processors: Size, groups: [Group], work: [Work]) -> List<Int> {
  hundredths(job_shares(machine_with(processors, groups, work)))
}

test "nice works within a session" {
  work = [Work { job: 0, groups: [0] }, Work { job: 1, groups: [0], nice: 5 }]
  expect predicted(1, sessions([0]), work) == [75, 25]
}

test "neither nice nor more threads count between sessions" {
  work = [Work { job: 0, groups: [0], threads: 8 }, Work { job: 1, groups: [1], nice: 19 }]
  expect predicted(1, sessions([0, 0]), work) == [50, 50]
}

test "a session's own nice value counts" {
  work = [Work { job: 0, groups: [0], threads: 4 }, Work { job: 1, groups: [1], threads: 4 }]
  expect predicted(4, sessions([0, 5]), work) == [301, 99]
}

test "without sessions, each thread counts" {
  expect predicted(4, [], [Work { job: 0, threads: 12 }, Work { job: 1, threads: 4 }]) == [300, 100]
}

test "a session with one thread passes on all but one processor" {
  work = [Work { job: 0, groups: [0] }, Work { job: 1, groups: [1], threads: 12 }]
  expect predicted(4, sessions([0, 0]), work) == [100, 300]
}

test "other work in a job's session takes from that job alone, wherever it's listed" {
  work = [
    Work { job: 0, groups: [0] },
    Work { job: 1, groups: [1] },
    Work { job: none, groups: [0] },
  ]
  expect predicted(1, sessions([0, 0]), work) == [25, 50]
}

test "a thread that mostly sleeps gets just what it wants" {
  expect predicted(1, [], [Work { job: 0, want: 100_000 }, Work { job: 1, nice: 19 }]) == [10, 90]
}

test "real-time threads come first, and idle ones last" {
  work = [
    Work { job: 0, policy: :real_time, want: 700_000 },
    Work { job: 1, nice: 19 },
    Work { job: 2, policy: :idle, nice: -20 },
  ]
  expect predicted(1, [], work) == [70, 25, 5]
}

test "control groups nest" {
  groups = [
    Group { name: "/a", file: "", priority: :cpu_weight(300) },
    Group { name: "/a/x", file: "", priority: :cpu_weight(200) },
    Group { name: "/a/y", file: "", priority: :cpu_weight(100) },
  ]
  work = [Work { job: 0, groups: [0, 1] }, Work { job: 1, groups: [0, 2] }, Work { job: 2 }]
  expect predicted(1, groups, work) == [50, 25, 25]
}

type Session = Int where 0 <= it <= 2
type Processors = Int where 1 <= it <= 4

// From sched_prio_to_weight in the kernel's core.c, for nice -5 to 10.
const kernel_weights = [
  3121.0, 2501.0, 1991.0, 1586.0, 1277.0, 1024.0, 820.0, 655.0,
  526.0, 423.0, 335.0, 272.0, 215.0, 172.0, 137.0, 110.0,
]

// Runs the machine for 4,000 slices. Each slice goes to the session that's furthest behind for its
// weight, and then to its thread that's furthest behind, leaving out threads that have had a whole
// processor. Returns hundredths of a processor for each thread.
fn simulated(processors: Int, session_nices: [Int], threads: [(Session, Int)]) -> List<F64> {
  slice = F64(processors) * 100.0 / 4000.0
  var got = List.filled(threads.size, 0.0), session_got = [0.0; 3]
  for _ in 0..4000 {
    runnable = List.filled_by(threads.size, at => at).filter(at => got[at] < 100.0)
    next = runnable.min_by(at => {
      (session, nice) = threads[at]
      (
        session_got[session] / kernel_weights[session_nices[session] + 5],
        session,
        got[at] / kernel_weights[nice + 5],
      )
    }) else break

    got[next] += slice
    session_got[threads[next].0] += slice
  }

  got
}

type MildNice = Int where -5 <= it <= 10

fn expect_like_simulation(
  processors: Processors,
  session_nices: [MildNice],
  threads: [(Session, MildNice)],
) {
  work = List.filled_by(6, at => Work { job: at, groups: [threads[at].0], nice: threads[at].1 })
  shares = predicted(processors, sessions(session_nices.map(nice => Nice(nice))), work)
  expected = simulated(
    processors,
    session_nices.map(nice => Int(nice)),
    threads.map(((session, nice)) => (session, Int(nice))),
  )

  // This allows for rounding to hundredths, and for the last few slices.
  for at, share in shares { expect (F64(share) - expected[at]).abs() <= 1.0 }
}

test "matches a scheduler that hands out slices" (
  processors: Processors,
  session_nices: [MildNice; 3],
  threads: [(Session, MildNice); 6],
) {
  expect_like_simulation(processors, session_nices, threads)
}

test "a thread gets what its capped neighbors leave" {
  expect_like_simulation(4, [4, 0, 9], [(0, 0), (0, 0), (2, 0), (2, 0), (1, 0), (0, 7)])
}

test "a share is the average over the phases, pauses included" {
  work = [Work { job: 0, counts: [3, 0] }, Work { job: 1, counts: [1, 1] }]
  expect hundredths(job_shares(machine_with(1, [], work, [1, 3]))) == [19, 81]
  expect hundredths(job_shares(machine_with(8, [], work, [1, 3]))) == [75, 100]
}

type Count = Int where 0 <= it <= 3
type Length = Int where 1 <= it <= 100

data Batch { session: Session, nice: Nice, want: ThreadShare?, is_pinned: Bool, counts: [Count; 3] }

fn Batch.work(self, job: Size) -> Work {
  pinned: List<Int>? = if @is_pinned { [0] } else { none }
  Work { job, groups: [@session], nice: @nice, want: @want else 1_000_000, pinned }
}

test "threads that come and go get what steady ones would, for the time that they're there" (
  processors: Processors,
  lengths: [Length; 3],
  batches: [Batch; 4],
) {
  groups = sessions([0, 0, 5])
  var expected = [0; 4]
  for phase, length in lengths {
    steady = List.filled_by(4, job => Work {
      ..batches[job].work(job),
      threads: batches[job].counts[phase],
    })

    for job, share in job_shares(machine_with(processors, groups, steady)) {
      expected[job] += share * length
    }
  }

  work = List.filled_by(4, job => {
    Work { ..batches[job].work(job), counts: batches[job].counts.map(count => Size(count)) }
  })

  phases: Phases = lengths.map(length => PhaseLength(length))
  for job, share in job_shares(machine_with(processors, groups, work, phases)) {
    expect (share - expected[job] / lengths.sum()).abs() <= 100  // This allows for rounding.
  }
}

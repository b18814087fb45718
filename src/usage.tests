import ./examples { asleep, ms, reading, runnable }
import ./procfs { Stat }
import ./sample { ProcessReading }

// A sample with these processes, each with its parent and its ticks.
fn sample_at(at_ms: Int, processes: [(Int, Int, Size)]) -> Sample {
  at = at_ms * ms
  readings = Map.of(processes, ((id, parent, ticks)) => {
    (id, ProcessReading { at, stat: Stat { ..asleep, parent, ticks } })
  })

  Sample { at, stolen_ticks: Map(), processes: readings, threads: Map() }
}

// Returns the usage of a thread that had run for 500 ms at time 0.
fn usage_until(later: ThreadReading) -> Usage {
  var before = sample_at(0, [])
  before.threads[10] = reading(0, runnable, 500, 0, 3)
  of_thread(before, 10, later)
}

test "a thread that never slept wants a processor, even if it never got one" {
  expect usage_until(reading(1000, runnable, 500, 0, 3)) == Usage { used: 0, want: 1_000_000 }
}

test "a thread that sleeps wants what it would use without the waits" {
  expect usage_until(reading(1000, asleep, 600, 500, 9)) == Usage { used: 100_000, want: 200_000 }
}

test "counters that run ahead of the clock give one processor" {
  expect usage_until(reading(1000, asleep, 1504, 0, 9))
    == Usage { used: 1_000_000, want: 1_000_000 }
  expect usage_until(reading(1000, asleep, 510, 1200, 9)) == Usage { used: 10_000, want: 1_000_000 }
}

test "a real-time thread wants what it got" {
  later = reading(1000, Stat { ..runnable, policy: :real_time }, 1450, 50, 3)
  expect usage_until(later) == Usage { used: 950_000, want: 950_000 }
}

test "so does one that started after the first sample" {
  later = reading(1000, Stat { ..runnable, started: 101, policy: :real_time }, 250, 500, 0)
  expect usage_until(later) == Usage { used: 250_000, want: 250_000 }
}

test "a new thread with an old ID is counted from nothing" {
  later = reading(1000, Stat { ..runnable, started: each(100, 101) }, 200, 100, 0)
  expect usage_until(later) == Usage { used: 200_000, want: 300_000 }
}

test "a process belongs to its nearest named ancestor" {
  tree = sample_at(0, [(1, 0, 0), (10, 1, 0), (11, 10, 0), (12, 11, 0), (20, 21, 0), (21, 20, 0)])
  expect [1, 10, 11, 12, 20].map(process => tree.job_of(process, [11, 10]))
    == [none, some(1), some(0), some(0), none]
}

test "a job is charged for a child that ended, but only since the first sample" {
  before = sample_at(0, [(10, 1, 5), (11, 10, 900)])
  expect of_job(before, sample_at(1000, [(10, 1, 945), (12, 10, 20)]), [10], 0) == 600_000
}

test "a job that loses a child is still charged for its threads" {
  var before = sample_at(0, [(10, 1, 5), (11, 10, 900)]), after = sample_at(1000, [(10, 1, 35)])
  before.threads[10] = reading(0, asleep, 50, 0, 0)
  after.threads[10] = reading(1000, asleep, 350, 0, 1)
  expect of_job(before, after, [10], 0) == 300_000
}

test "a job is charged for what its frames were seen to use, even if nobody waited for them" {
  before = sample_at(0, [(10, 1, 5), (11, 10, 40)])
  expect of_job(before, sample_at(1000, [(10, 1, 5)]), [10], 0, by_ended: 450_000) == 450_000
}

test "stolen time isn't on offer, and nor is a processor that came or went" {
  before = Sample { ..sample_at(0, []), stolen_ticks: Map.of_pairs([(0, Size(5)), (1, Size(0))]) }
  after = Sample {
    ..sample_at(1000, []),
    stolen_ticks: Map.of_pairs([(0, Size(15)), (2, Size(0))]),
  }

  expect processors(before, after) == [Processor { number: 0, capacity: 900_000 }]
}

test "a total that jumps by centuries is refused" {
  after = sample_at(1000, [(10, 1, 3_006_500_000_000)])
  expect of_job(sample_at(0, [(10, 1, 5)]), after, [10], 0) fails CounterJumped {}
}

// Works out from two samples what was used, what was wanted and what was on offer.
import ./fair { Share, one_processor }
import ./machine { Processor, ThreadShare }
import ./procfs { Nanos, Times, nanos_per_tick }
import ./sample { Sample, ThreadReading }

pub data Usage { used: ThreadShare, want: ThreadShare }

pub fn Usage.wanting(self, least: ThreadShare) -> Usage {
  Usage { ..self, want: max(@want, least) }
}

// `reading` is the thread's in the later sample.
pub fn of_thread(before: Sample, id: Int, reading: ThreadReading) -> Usage {
  // Real-time threads have an order of their own, which the model takes as it finds it.
  claim if reading.stat.policy is :real_time { result.want == result.used }

  if before.threads.get(id) is some(earlier) and is_same_thread(earlier, reading) {
    of_interval(earlier, reading)
  } else {
    under_policy(reading, since_start(before, reading))
  }
}

// Takes two readings of one thread.
pub fn of_interval(earlier: ThreadReading, later: ThreadReading) -> Usage {
  claim if later.stat.policy is :real_time { result.want == result.used }

  under_policy(later, between(earlier, later))
}

fn under_policy(reading: ThreadReading, usage: Usage) -> Usage {
  if reading.stat.policy is :real_time { Usage { ..usage, want: usage.used } } else { usage }
}

// A thread that started after the first sample wanted nothing for part of the time.
fn since_start(before: Sample, reading: ThreadReading) -> Usage {
  Times { ran, waited } = reading.times
  elapsed = reading.at - before.at
  Usage { used: fraction(ran, elapsed), want: fraction(ran + waited, elapsed) }
}

// An ID can be reused. A thread that calls exec also takes over the first one's ID and start time.
pub fn is_same_thread(earlier: ThreadReading, later: ThreadReading) -> Bool {
  earlier.stat.started == later.stat.started and earlier.times.ran <= later.times.ran
}

fn between(earlier: ThreadReading, later: ThreadReading) -> Usage {
  elapsed = later.at - earlier.at
  ran = later.times.ran - earlier.times.ran
  waited = later.times.waited - earlier.times.waited
  used = fraction(ran, elapsed)

  // A wait is only counted when it ends, so the times alone would miss a thread that's starved.
  never_slept = earlier.stat.is_runnable
    and later.stat.is_runnable
    and earlier.status.sleeps == later.status.sleeps
  Usage { used, want: if never_slept { one_processor } else { fraction(ran, elapsed - waited) } }
}

// The kernel's counters lag by up to a tick, so `part` can come out a little above `whole`.
pub fn fraction(part: Int, whole: Int) -> ThreadShare {
  if part == 0 { return 0 }
  if part >= whole { return one_processor }
  rate(part, whole)
}

fn rate(time: Int, elapsed: Int) -> Share {
  time.mul_div(one_processor, elapsed, :floor) else panic("the samples are some time apart")
}

// Returns what the job at `position` got, or with none, the other work. A job's root has to be in
// both samples. `by_ended` is what its threads that ended were seen to use.
pub fn of_job(
  before: Sample,
  after: Sample,
  jobs: [Int],
  position: Size?,
  by_ended: Share = 0,
) -> Share {
  by_thread = of_remaining_threads(before, after, jobs, position) + by_ended

  // The processes' totals are coarser, but include threads and children that have ended. They drop
  // if a child leaves the job, and then the threads give the better count.
  ticks = job_ticks(after, jobs, position) - job_ticks(before, jobs, position)
  if ticks <= 0 { return by_thread }

  elapsed = if position is some(job) {
    after.processes[jobs[job]].at - before.processes[jobs[job]].at
  } else {
    after.at - before.at
  }

  max(by_thread, rate(in_nanos(ticks), elapsed))
}

pub fn of_remaining_threads(before: Sample, after: Sample, jobs: [Int], position: Size?) -> Share {
  var used = 0
  for id, reading in after.threads {
    if after.job_of(reading.process, jobs) == position {
      used += of_thread(before, id, reading).used
    }
  }

  used
}

// A counter advanced by decades between the samples.
pub type CounterJumped {}

fn in_nanos(ticks: Int) -> Nanos {
  nanos = ticks.checked_mul(nanos_per_tick) else fail CounterJumped {}
  Nanos.of(nanos) else fail CounterJumped {}
}

fn job_ticks(sample: Sample, jobs: [Int], position: Size?) -> Int {
  var ticks = 0
  for process, reading in sample.processes {
    if sample.job_of(process, jobs) == position { ticks += reading.stat.ticks }
  }

  ticks
}

// Returns the processors that were online in both samples.
pub fn processors(before: Sample, after: Sample) -> List<Processor> {
  after.stolen_ticks.filter_map((number, ticks) => {
    // Some hypervisors reset the count when they move a machine.
    stolen = in_nanos(max(ticks - try before.stolen_ticks.get(number), 0))
    Processor { number, capacity: one_processor - fraction(stolen, after.at - before.at) }
  })
}

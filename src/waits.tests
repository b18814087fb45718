import ./examples { asleep, ms, reading, runnable }

// A thread that waits, runs and sleeps for these milliseconds, over and over.
data Cycle { waits: Int, runs: Int, sleeps: Int }

// As in Linux, a wait is only counted when it ends.
fn Cycle.reading(self, time: Int) -> ThreadReading {
  period = @waits + @runs + @sleeps
  (done, into) = (time / period, time % period)
  is_runnable = into < @waits + @runs
  reading(
    time,
    if is_runnable { runnable } else { asleep },
    ran_ms: done * @runs + (into - @waits).clamp(0, @runs),
    waited_ms: (done + if into < @waits { 0 } else { 1 }) * @waits,
    sleeps: done + if is_runnable { 0 } else { 1 },
  )
}

fn Cycle.watched(self, from: Int, looks: Int = 50, period: Int = 60) -> Waits {
  var waits = Waits {}
  for look in 0..looks {
    waits.record(@reading(from + look * period), @reading(from + (look + 1) * period))
  }

  waits
}

type Turn = Int where 1 <= it <= 10
type Nap = Int where 0 <= it <= 200

test "a thread that nearly always waits wants all that it would use, and never almost nothing" (
  runs: Turn,
  sleeps: Nap,
  more_waiting: u16,
  from: u16,
) {
  cycle = Cycle { waits: 20 * (runs + sleeps) + more_waiting, runs, sleeps }
  want = cycle.watched(from).least_want()
  expect want >= one_processor / 10

  // One that's first read as it runs or sleeps shows more of its sleep than of its work.
  if from % (cycle.waits + runs + sleeps) < cycle.waits {
    expect want >= one_processor * runs / (runs + sleeps)
  }
}

test "a long measurement shows how much a starved thread sleeps" {
  cycle = Cycle { waits: 1000, runs: 10, sleeps: 30 }
  expect 250_000 <= cycle.watched(each(0, 500, 990), looks: 1000).least_want() <= 270_000
}

test "starved threads that take turns want a processor between them" {
  cycle = Cycle { waits: 495, runs: 5, sleeps: 500 }
  sleeper = Waits { elapsed: 3000 * ms, slept: 3000 * ms }
  (looks, period) = each((50, 60), (6, 500))
  wants =
    least_wants([cycle.watched(100, looks, period), cycle.watched(600, looks, period), sleeper])
  expect wants.sorted() == [0, 0, one_processor] and wants[2] == 0
}

test "a thread that mostly sleeps or runs isn't starved" {
  cycle = each(Cycle { waits: 300, runs: 1, sleeps: 200 }, Cycle { waits: 20, runs: 5, sleeps: 1 })
  expect cycle.watched(0).least_want() == 0
}

test "nor is one that's only read twice, and has just woken" {
  cycle = Cycle { waits: 2, runs: 1, sleeps: 997 }
  from = each(1, 500)
  expect cycle.watched(from, looks: 1, period: 3001 - from).least_want() == 0
}

test "counters that jump or fall don't stop the measurement" {
  cycle = Cycle { waits: 1000, runs: 1, sleeps: 0 }
  var odd = cycle.reading(60)
  odd.times.waited = 358_855_326_218_426_074
  odd.status.sleeps = 1 << 50

  var waits = Waits {}
  waits.record(cycle.reading(0), odd)
  waits.record(odd, cycle.reading(120))
  expect waits.least_want() == one_processor
}

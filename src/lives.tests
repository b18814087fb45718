import ./priority { Policy }

const ms = 1_000_000

// Reads a thread that started in the tick from 1,000 to 1,010 ms.
fn reading(
  at_ms: Int,
  state: Str,
  ran_ms: Int,
  sleeps: Int = 0,
  policy: Policy = :normal,
) -> ThreadReading {
  stat = Stat {
    name: "render",
    is_runnable: state == "R",
    has_exited: false,
    parent: 1,
    session: 1,
    ticks: 0,
    nice: 0,
    started: 100,
    policy,
  }

  times = Times { ran: ran_ms * ms, waited: 0 }
  ThreadReading {
    at: at_ms * ms,
    process: 10,
    stat,
    times,
    status: Status { sleeps, affinity: [0] },
  }
}

fn life_of(readings: [ThreadReading], began_ms: Int = 0) -> Life {
  var life = Life(10, readings[0], [], began_ms * ms)
  for later in readings[1..] { life.record(later) }
  life
}

// Returns each stretch's times, and the percentage of a processor that was wanted.
fn wants(life: Life, end: Millis) -> List<(Int, Int, Int)> {
  life.stretches_until(end)
    .map(each => (Int(each.span.from), Int(each.span.to), each.usage.want / 10_000))
}

test "a new thread that never slept wants a processor from its start to its end" {
  life = life_of([reading(1100, "R", 0), reading(1200, "R", 30)])
  expect life.is_new and wants(life, 1500) == [(1005, 1500, 100)]
}

test "an older thread only counts from its first reading" {
  life = life_of([reading(2000, "R", 500)], began_ms: 2000)
  expect not life.is_new and wants(life, 2300) == [(2000, 2300, 100)]
}

test "a thread that sets things up and then waits is only busy at first" {
  life = life_of([reading(1055, "R", 50), reading(1105, "S", 70, 1), reading(1205, "S", 70, 1)])
  expect wants(life, 1500) == [(1005, 1105, 70), (1105, 1500, 0)]
}

test "a real-time thread wants what it got, to its end" {
  life = life_of([reading(1105, "R", 40, policy: :real_time)])
  expect wants(life, 1500) == [(1005, 1500, 40)]
}

test "a thread ends as the next one starts, or else halfway to when it was missed" {
  life = Life { ..life_of([reading(1100, "R", 0)]), ending: Span { from: 1400, to: 1500 } }
  expect life.likely_end([1005, 1385, 1505]) == 1450
  expect life.likely_end([1005, 1395, 1505]) == 1395
  expect life.likely_end([1005, 1405, 1485, 1495]) == 1485
  expect life.likely_end([]) == 1450
}

test "stretches follow one another, and none wants less than was used" (
  steps: List<(u8, u8, Bool)>,
) {
  var life = life_of([reading(1005, "R", 0)]), now = 1005, ran = 0
  for at, (elapsed, used, is_runnable) in steps {
    now += elapsed
    ran += used
    life.record(reading(now, if is_runnable { "R" } else { "S" }, ran, sleeps: at / 2))
  }

  var reached = 1005
  for Stretch { span, usage } in life.stretches_until(now + 50) {
    expect span.from == reached and usage.used <= usage.want
    reached = span.to
  }

  expect reached == now + 50
}

test "a thread that polls and then works flat out has a stretch for each" {
  life = life_of([reading(1505, "S", 10, 5), reading(1605, "R", 60, 6), reading(1705, "R", 160, 6)])
  expect wants(life, 2000) == [(1005, 1605, 10), (1605, 2000, 100)]
}

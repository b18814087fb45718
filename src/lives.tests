import ./examples { asleep, ms, reading, runnable }

fn life_of(readings: [ThreadReading], began_ms: Int = 0) -> Life {
  var life = Life(10, readings[0], [], began_ms * ms)
  for later in readings[1..] { life.record(later) }
  life
}

// Returns each stretch's times, and the percentage of a processor that was wanted.
fn wants(life: Life, end: Millis) -> List<(Int, Int, Int)> {
  life.stretches_until(end)
    .map(each => (Int(each.span.from), Int(each.span.to), each.usage.want / 10_000))
}

test "a new thread that never slept wants a processor from its start to its end" {
  life = life_of([reading(1100, runnable, 0), reading(1200, runnable, 30)])
  expect life.is_new and wants(life, 1500) == [(1005, 1500, 100)]
}

test "an older thread only counts from its first reading" {
  life = life_of([reading(2000, runnable, 500)], began_ms: 2000)
  expect not life.is_new and wants(life, 2300) == [(2000, 2300, 100)]
}

test "a thread that sets things up and then waits is only busy at first" {
  life = life_of([
    reading(1055, runnable, 50),
    reading(1105, asleep, 70, sleeps: 1),
    reading(1205, asleep, 70, sleeps: 1),
  ])
  expect wants(life, 1500) == [(1005, 1105, 70), (1105, 1500, 0)]
}

test "a real-time thread wants what it got, to its end" {
  life = life_of([reading(1105, Stat { ..runnable, policy: :real_time }, 40)])
  expect wants(life, 1500) == [(1005, 1500, 40)]
}

test "a thread ends as the next one starts, or else halfway to when it was missed" {
  life = Life { ..life_of([reading(1100, runnable, 0)]), ending: Span { from: 1400, to: 1500 } }
  expect life.likely_end([1005, 1385, 1505]) == 1450
  expect life.likely_end([1005, 1395, 1505]) == 1395
  expect life.likely_end([1005, 1405, 1485, 1495]) == 1485
  expect life.likely_end([]) == 1450
}

test "stretches follow one another, and none wants less than was used" (
  steps: List<(u8, u8, Bool)>,
) {
  var life = life_of([reading(1005, runnable, 0)]), now = 1005, ran = 0
  for at, (elapsed, used, is_runnable) in steps {
    now += elapsed
    ran += used
    life.record(reading(now, if is_runnable { runnable } else { asleep }, ran, sleeps: at / 2))
  }

  var reached = 1005
  for Stretch { span, usage } in life.stretches_until(now + 50) {
    expect span.from == reached and usage.used <= usage.want
    reached = span.to
  }

  expect reached == now + 50
}

test "a thread that polls and then works flat out has a stretch for each" {
  life = life_of([
    reading(1505, asleep, 10, sleeps: 5),
    reading(1605, runnable, 60, sleeps: 6),
    reading(1705, runnable, 160, sleeps: 6),
  ])
  expect wants(life, 2000) == [(1005, 1605, 10), (1605, 2000, 100)]
}

import ./examples { Work, machine_with }
import ./machine { Frame, Starter }

// Offers job 0 a value, on one processor with no groups.
fn offered(work: [Work], nice: ChosenNice) -> Offer { offer(machine_with(1, [], work), 0, nice) }

test "a renice takes in sleeping threads, but none that it would raise or that ignore it" {
  work = [
    Work { job: 0, nice: -5 },
    Work { job: 0, nice: 10 },
    Work { job: 0, nice: 15 },
    Work { job: 0, want: 0 },
    Work { job: 0, policy: :real_time },
    Work { job: 1 },
  ]
  expect offered(work, 10) == :lower(:renice(0, [0, 3], 10))
  expect offered(work, 0) == :lower(:renice(0, [0], 0))
}

test "the busy threads say whether a job is there already" {
  asleep = Work { job: 0, want: 0, nice: each(0, 19) }
  expect offered([asleep, Work { job: 0, nice: 10 }], 10) == :there_already
  expect offered([asleep, Work { job: 0, nice: 11 }], 10) == :beyond_already
  expect offered([asleep, Work { job: 0, nice: 10 }, Work { job: 0, nice: 11 }], 10)
    == :beyond_already
  expect offered([asleep, Work { job: 0, policy: each(:idle, :real_time) }], 10) == :ignores_nice
}

test "a job that's asleep goes by all of its threads" {
  expect offered([Work { job: 0, want: 0 }], 10) == :lower(:renice(0, [0], 10))
  expect offered([Work { job: 0, want: 0, nice: 10 }], 10) == :there_already
}

// A sleeping script, whose frames run a program for each of these additions to its nice value.
fn script(nice: Nice, additions: [Int]) -> Machine {
  frames = additions.map(added => Work { job: 0, nice: nice + added })
  var example = machine_with(1, [], frames + [Work { job: 0, nice, want: 0 }])
  starter = Frozen.of(Starter { process: 100, name: "script" })
  for at, added in additions {
    example.threads[at].origin = :frame(Frame { starter, base: nice, added })
  }

  example
}

expect offer(script(0, [0]), 0, 10) == :lower(:shift(0, 10))
expect offer(script(2, [5]), 0, 10) == :lower(:shift(0, 3))
expect offer(script(0, [5, 2]), 0, 10) == :lower(:shift(0, 8))
expect offer(script(-20, [0]), 0, 19) == :lower(:shift(0, 39))
expect offer(script(5, [5]), 0, 10) == :there_already
expect offer(script(0, [15]), 0, 10) == :beyond_already
expect offer(script(0, [-5]), 0, 14) == :lower(:shift(0, 19))
expect offer(script(0, [-5]), 0, 15) == :fixed_starter
expect offer(script(19, [-19]), 0, 1) == :fixed_starter

test "later frames count, and not the current one" {
  var reniced = script(10, [0])
  reniced.threads[0].nice = 0
  expect offer(reniced, 0, 10) == :there_already
  expect offer(reniced, 0, 12) == :lower(:shift(0, 2))
}

import ./examples { Work, machine_with }

// Two jobs that are each predicted one processor.
fn measured_at(first: Share, second: Share) -> Machine {
  var pair = machine_with(2, [], [Work { job: 0 }, Work { job: 1 }])
  pair.jobs[0].measured = first
  pair.jobs[1].measured = second
  pair
}

expect margin(measured_at(0, 0), 5) == 100_000
expect margin(measured_at(0, 0), 0) == 20_000

test "a gap as large as the margin is accepted, in either direction" {
  expect judge(measured_at(900_000, 1_100_000), 100_000) is :agrees(_)
  expect judge(measured_at(899_999, 1_100_000), 100_000) == :disagrees([0])
  expect judge(measured_at(900_000, 1_100_001), 100_000) == :disagrees([1])
}

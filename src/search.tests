import random
import ./machine { PhaseLength, Phases }
import ./examples { Work, command_text, machine_with, sessions }

fn commands(example: Machine, split: Split, max_changes: Size = 3) -> List<Text> {
  closest(example, split, max_changes).map(change => command_text(example, change))
}

// Jobs with four threads each, in sessions of their own, on four processors.
fn separate(jobs: Size) -> Machine {
  work = List.filled_by(jobs, job => Work { job, groups: [job], threads: 4 })
  machine_with(4, sessions(List.filled(jobs, 0)), work)
}

expect commands(separate(1), [1]) == []
expect commands(separate(2), [1, 1]) == []
expect commands(separate(2), [3, 1]) == ["echo 5 > /proc/200/autogroup"]
expect commands(separate(2), [0, 1]) == ["echo 19 > /proc/100/autogroup"]

expect commands(separate(3), [8, 1, 1])
  == ["echo 9 > /proc/200/autogroup", "echo 9 > /proc/300/autogroup"]

expect commands(separate(3), [8, 1, 1], max_changes: 1).size == 1

test "within one session, it renices" {
  work = List.filled_by(2, job => Work { job, groups: [0], threads: 2 })
  expect commands(machine_with(1, sessions([0]), work), [1, 3]) == ["renice 5 -p 100 101"]
}

test "to favor a job that was lowered, it lowers the other" {
  work = [Work { job: 0, nice: 10 }, Work { job: 1 }]
  expect commands(machine_with(1, [], work), [3, 1]) == ["renice 15 -p 200"]
}

test "it goes no further than a job with one thread can use" {
  work = [Work { job: 0 }, Work { job: 1, threads: 7 }]
  expect commands(machine_with(4, [], work), [9, 1]) == ["renice 4 -p 200 201 202 203 204 205 206"]
}

test "it suggests nothing where nothing helps" {
  want = each(0, 1_000_000)
  expect commands(machine_with(4, [], [Work { job: 0, want }, Work { job: 1, want }]), [9, 1]) == []
}

fn worst_miss(example: Machine, split: Split, plan: [Change]) -> F64 {
  misses(changes.applied(example, plan), split).max() else panic("there's a job")
}

// Tries every plan of up to two changes.
fn least_possible_miss(example: Machine, split: Split) -> F64 {
  levers = changes.levers(example)
  var least = worst_miss(example, split, [])
  for at, lever in levers {
    for first in lever {
      least = min(least, worst_miss(example, split, [first]))
      for second in levers[..at].flat_map(earlier => earlier) {
        least = min(least, worst_miss(example, split, [first, second]))
      }
    }
  }

  least
}

const splits: List<Split> = [[1, 1, 1], [6, 3, 1], [1, 2, 7], [1, 8, 1], [0, 1, 1]]

test "in small worlds, it comes within 4 points of trying every plan" {
  set_time_limit(120s)
  for processors in [1, 4] {
    for layout in [[0, 0, 0], [0, 0, 1], [0, 1, 2]] {
      for threads in [[1, 1, 1], [1, 4, 2], [6, 2, 4]] {
        work = List.filled_by(3, job => Work { job, groups: [layout[job]], threads: threads[job] })
        example = machine_with(processors, sessions([0, 3, 0]), work)
        for split in splits {
          found = worst_miss(example, split, closest(example, split, 2))
          expect found <= least_possible_miss(example, split) + 4.0
        }
      }
    }
  }
}

type Few = Int where 0 <= it <= 3

test "a plan is never too long, and never leaves the jobs further away" (
  jobs: [(Few, Few, u8); 3],
  max_changes: Few,
) {
  work = List.filled_by(3, job => Work { job, groups: [jobs[job].0], threads: jobs[job].1 + 1 })
  example = machine_with(2, sessions([0, 0, 5, -5]), work)
  split: Split = jobs.map(job => u32(job.2) + 1)
  plan = closest(example, split, max_changes)
  expect plan.size <= max_changes
  expect plan.is_empty() or worst_miss(example, split, plan) < worst_miss(example, split, [])
}

test "a sketch of many phases leads to as good a plan" (seed: u32) {
  var rng = random.new(seed)
  phases: Phases = List.filled_by(600, _ => PhaseLength(1 + rng.below(30)))
  work = List.filled_by(2, job => Work {
    job,
    groups: [job],
    counts: List.filled_by(600, _ => Size(rng.below(4))),
  })

  example = machine_with(2, sessions([0, 0]), work, phases)

  each_alone = changes.levers(example)
    .flat_map(lever => lever)
    .map(change => worst_miss(example, [2, 3], [change]))
  least = each_alone.min() else panic("there's a lever")
  expect worst_miss(example, [2, 3], closest(example, [2, 3], 1)) <= least + 4.0
}

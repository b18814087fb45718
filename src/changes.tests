import ./examples { Work, command_text, machine_with, sessions }
import ./machine { Group }

fn commands(machine: Machine, lever: Lever) -> List<Text> {
  lever.map(change => command_text(machine, change))
}

test "renice names sleeping threads too, but none that it would raise or that ignore it" {
  mixed = machine_with(
    1,
    [],
    [
      Work { job: 0, nice: 16 },
      Work { job: 0, nice: 18 },
      Work { job: 0, want: 0 },
      Work { job: 0, policy: :real_time },
      Work { job: 1 },
    ],
  )
  expect commands(mixed, job_lever(mixed, 0))
    == ["renice 17 -p 100 102", "renice 18 -p 100 102", "renice 19 -p 100 101 102"]
}

test "a session goes from a negative nice value straight to 0, and stops at 19" {
  raised = machine_with(1, sessions([-5]), [Work { job: 0, groups: [0] }])
  expect commands(raised, group_lever(raised, 0))
    == List.filled_by(20, nice => "echo {nice} > /proc/100/autogroup")
}

test "a control group's weight falls to the kernel's least, and its path is quoted" {
  group = Group { name: "g", file: `/a\x2d b/cpu.weight`, priority: :cpu_weight(4) }
  controlled = machine_with(1, [group], [Work { job: 0, groups: [0] }])
  expect commands(controlled, group_lever(controlled, 0))
    == [3, 2, 1].map(weight => "echo {weight} > " + `'/a'\\'x2d b/cpu.weight'`)
  expect next_lower(:cpu_shares(3)) == GroupPriority.cpu_shares(2)
  expect next_lower(:cpu_shares(2)) is none
}

test "there's no lever for a sleeping job, for the lowest priority or for others' groups" {
  work = [
    Work { job: 0, groups: [0], want: 0 },
    Work { job: 1, groups: [1], nice: 19 },
    Work { job: none, groups: [2] },
  ]
  expect levers(machine_with(1, sessions([0, 19, 0]), work)).map(lever => lever.size)
    == [0, 0, 0, 0, 0]
}

test "no change makes any weight larger" (nices: [Nice; 3], group_priority: GroupPriority) {
  group = Group { name: "g", file: "f", priority: group_priority }
  before = machine_with(1, [group], nices.map(nice => Work { job: 0, groups: [0], nice }))
  for change in levers(before).flat_map(lever => lever) {
    after = applied(before, [change])
    expect after.groups[0].priority.weight() <= group_priority.weight()
    for at, thread in after.threads {
      expect priority.nice_weight(thread.nice) <= priority.nice_weight(nices[at])
    }
  }
}

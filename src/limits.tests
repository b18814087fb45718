import ./examples { Work, hundredths, machine_with, sessions }
import ./machine { Group, ThreadShare }
import ./model
import ./priority { Nice, nice_weight }

fn predicted(processors: Size, groups: [Group], work: [Work]) -> List<Int> {
  hundredths(model.job_shares(machine_with(processors, groups, work)))
}

test "jobs that are pinned to one processor share it, though others are idle" {
  work = [Work { job: 0, pinned: [2] }, Work { job: 1, pinned: [2], nice: 5 }, Work { job: 2 }]
  expect predicted(4, [], work) == [75, 25, 100]
}

test "jobs that are pinned apart don't compete" {
  work = [
    Work { job: 0, threads: 4, pinned: [0, 1, 2], nice: 19 },
    Work { job: 1, threads: 4, pinned: [3] },
  ]
  expect predicted(4, [], work) == [300, 100]
}

test "a session with a thread on each of four processors has a quarter of its weight on each" {
  spread = List.filled_by(4, number => Work { job: 0, groups: [0], pinned: [number] })
  work = spread + [Work { job: 1, groups: [1], pinned: [0] }]
  expect predicted(4, sessions([0, 0]), work) == [320, 80]
}

test "free threads take their part of a session's weight away from its pinned one, while awake" {
  (want, expected) = each((1_000_000, [306, 94]), (0, [50, 50]))
  work = [
    Work { job: 0, groups: [0], pinned: [0] },
    Work { job: 0, groups: [0], threads: 15, want },
    Work { job: 1, groups: [1], pinned: [0] },
  ]
  expect predicted(4, sessions([0, 0]), work) == expected
}

test "a chain of overlapping affinities has only the processors that it covers" {
  work = List.filled_by(3, at => Work { job: at, threads: 4, pinned: [at, at + 1] })
  expect predicted(8, [], work) == [133, 133, 133]
}

test "a quota limits a group, and the rest goes to others" {
  groups = [Group { ..sessions([0])[0], quota: 500_000 }]
  work = [Work { job: 0, threads: 2, groups: [0] }, Work { job: 1, threads: 2 }]
  expect predicted(2, groups, work) == [50, 150]
}

test "what a quota keeps from a group's pinned threads goes to their neighbor" {
  groups = [Group { ..sessions([0])[0], quota: 100_000 }]
  work = [
    Work { job: 0, groups: [0], pinned: [0] },
    Work { job: 0, groups: [0], pinned: [1] },
    Work { job: 1, pinned: [0] },
  ]
  expect predicted(2, groups, work) == [10, 95]

  // The neighbor gets it before free work does, as that has had more than its part already.
  expect predicted(4, groups, work + [Work { job: 2, threads: 8, nice: 10 }]) == [10, 95, 295]
}

test "affinities that combine in too many ways are refused" {
  work = List.filled_by(16, at => Work { job: 0, pinned: [0, at + 1] })
  expect machine_with(17, [], work) fails TangledAffinities {}
}

type Mask = Int where 1 <= it < 32

fn numbers_in(mask: Int) -> List<Int> { [0, 1, 2, 3, 4].filter(bit => ((mask >> bit) & 1) == 1) }

test "no set of processors is given more work than it can do" (masks: List<Mask>) {
  work = masks.map(mask => Work { job: none, pinned: numbers_in(mask), threads: 2 })
  pinned = machine_with(5, [], work)
  shares = model.thread_shares(pinned)
  for mask in 1..32 {
    allowed = numbers_in(mask)
    var confined = 0
    for at, thread in pinned.threads {
      if thread.affinity.all(number => allowed.has(number)) { confined += shares[at] }
    }

    expect confined <= allowed.size * 1_000_000
  }
}

type ProcessorNumber = Int where 0 <= it <= 2

table Place | groups: List<Size> {
  top       | []
  first     | [0]
  second    | [1]
  nested    | [1, 2]
}

// Returns a thread's part of the whole machine's load, as task_h_load does in the kernel's fair.c.
// At each level, that's its weight or its group's, over that of all that competes there.
fn load_of(thread: Thread, groups: [Group], threads: [Thread]) -> F64 {
  var load = 1.0
  for depth in 0..=thread.groups.size {
    within = threads.filter(other => other.groups.first_items(depth) == thread.groups[..depth])
    subgroups = Set.of(within.filter_map(other => other.groups.get(depth))).keys()
    total = subgroups.sum(group => groups[group].priority.weight())
      + within.filter(other => other.groups.size == depth).sum(other => nice_weight(other.nice))
    own = thread.groups.get(depth).map(group => groups[group].priority.weight())
      else nice_weight(thread.nice)
    load *= F64(own) / F64(total)
  }

  load
}

test "pinned threads divide their processor by their loads, as in the kernel" (
  group_nices: [Nice; 3],
  threads: [(ProcessorNumber, Place, Nice); 7],
) {
  work = threads.map(((number, place, nice)) => {
    Work { job: none, pinned: [number], groups: place.groups, nice }
  })

  pinned = machine_with(3, sessions(group_nices), work)
  for at, share in model.thread_shares(pinned) {
    thread = pinned.threads[at]
    total = pinned.threads
      .filter(other => other.affinity == thread.affinity)
      .sum(other => load_of(other, pinned.groups, pinned.threads))
    expected = load_of(thread, pinned.groups, pinned.threads) / total
    expect (F64(share) / 1_000_000.0 - expected).abs() < 0.005
  }
}

type Quota = Int where 10_000 <= it <= 1_500_000
type ThreeBitMask = Int where 1 <= it < 8

// This tries every set of processors, and so also checks that each limit that's found is real.
test "a thread only goes short if its processors or a quota are used up" (
  quotas: [Quota?; 3],
  batches: [(ThreeBitMask, Place, Nice, ThreadShare?); 5],
) {
  groups = List.filled_by(3, at => Group {
    ..sessions([0])[0],
    quota: quotas[at].map(quota => Share(quota)),
  })

  work = batches.map(((mask, place, nice, light_want)) => {
    want = light_want else 1_000_000
    Work { job: none, threads: 2, pinned: numbers_in(mask), groups: place.groups, nice, want }
  })

  limited = machine_with(3, groups, work)
  shares = model.thread_shares(limited)
  given = List.filled_by(shares.size, at => (limited.threads[at], shares[at]))
  for (thread, share) in given {
    has_no_processor = any mask in 1..8 {
      is_confined(thread, mask)
        and is_used_up(given, numbers_in(mask).size * 1_000_000, other => is_confined(other, mask))
    }

    has_no_quota = any group in thread.groups {
      quotas[group] is some(quota) and is_used_up(given, quota, other => other.groups.has(group))
    }

    expect share == thread.want or has_no_processor or has_no_quota
  }
}

fn is_confined(thread: Thread, mask: Int) -> Bool {
  thread.affinity.all(number => numbers_in(mask).has(number))
}

// Allows a ten-thousandth of a processor for rounding.
fn is_used_up(given: [(Thread, Share)], capacity: Int, counts: fn(Thread) -> Bool) -> Bool {
  given.sum(((thread, share)) => if counts(thread) { share } else { 0 }) + 100 >= capacity
}

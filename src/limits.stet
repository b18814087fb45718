// Finds the parts of a machine that have less time to give than the machine as a whole.
import ./fair { Share }
import ./machine { Group, Processor, Thread }

// Some threads, marked by position, and the most that they can have between them.
pub data Limit { members: List<Bool>, capacity: Share }

// Affinities that partly overlap can combine in exponentially many ways.
const max_combinations = 10_000

// The threads' affinities overlap in too many ways to work out which of them are crowded.
pub type TangledAffinities {}

// Returns the limits that the threads may want more than, with each before any that includes it.
pub fn crowded(processors: [Processor], groups: [Group], threads: [Thread]) -> List<Limit> {
  // No quota is overlooked.
  claim if succeeds {
    every position, group in groups {
      if group.quota is some(quota) {
        is_covered(threads, result, threads.map(thread => thread.groups.has(position)), quota)
      }
    }
  }

  var limits = List<Limit>()
  for allowed in processor_sets(threads) {
    // The whole machine is shared out last, once the limits have settled what each thread can use.
    if processors.all(each => allowed.has(each.number)) { continue }

    limits.push(Limit {
      members: threads.map(thread => is_subset(thread.affinity, allowed)),
      capacity: processors.filter(each => allowed.has(each.number)).sum(each => each.capacity),
    })
  }

  for position, group in groups {
    invariant every earlier in 0..position {
      if groups[earlier].quota is some(quota) {
        is_listed(limits, threads.map(thread => thread.groups.has(earlier)), quota)
      }
    }

    capacity = group.quota else continue
    limits.push(Limit { members: threads.map(thread => thread.groups.has(position)), capacity })
  }

  wants = threads.map(thread => thread.peak_want())
  limits.retain(limit => limit.select(wants).sum() > limit.capacity)
  limits.sort_by(limit => limit.members.count(is_member => is_member))
  limits
}

// Says that some threads either can't use more than a capacity, or have a limit that holds them to
// it.
pub spec fn is_covered(threads: [Thread], limits: [Limit], members: [Bool], capacity: Int) -> Bool {
  range_list(0, threads.size)
        .sum(at => if members.get(at) == true { peak_of(threads[at]) } else { 0 })
      <= capacity
    or is_listed(limits, members, capacity)
}

// Returns what the threads want when the most of them are there.
pub spec fn peak_of(thread: Thread) -> Int { thread.want * (thread.counts.max() else 0) }

spec fn is_listed(limits: [Limit], members: [Bool], capacity: Int) -> Bool {
  any limit in limits { limit.members == members and limit.capacity == capacity }
}

// Adds up the members' shares.
pub spec fn total_of(members: [Bool], shares: [Share]) -> Int {
  range_list(0, shares.size).sum(at => if members.get(at) == true { shares[at] } else { 0 })
}

// Returns the members' shares, with 0 for every other thread.
pub fn Limit.select(self, shares: [Share]) -> List<Share> {
  claim result.size == shares.size
  claim every at, share in result {
    share == if @members[at] { shares[at] } else { 0 }
  }

  claim result.sum() == total_of(@members, shares)

  List.filled_by(shares.size, at => if @members[at] { shares[at] } else { 0 })
}

// Returns each busy thread's affinity, and each union of affinities that partly overlap. If no such
// set has more work confined to it than it can do, there's a way to place all of the work.
fn processor_sets(threads: [Thread]) -> List<List<Int>> {
  affinities =
    Set.of(threads.filter(thread => thread.want > 0).map(thread => thread.affinity[..].sorted()))
  var sets = affinities.keys(), seen = copy affinities, next = 0
  while next < sets.size {
    for affinity in affinities {
      if not partly_overlap(sets[next], affinity) { continue }
      union = Set.of(sets[next] + affinity).keys().sorted()
      if seen.add(union) { sets.push(union) }
    }

    if sets.size - affinities.size > max_combinations { fail TangledAffinities {} }
    next += 1
  }

  sets
}

fn is_subset(part: [Int], whole: [Int]) -> Bool {
  part.size <= whole.size and part.all(number => whole.has(number))
}

fn partly_overlap(a: [Int], b: [Int]) -> Bool {
  0 < a.count(number => b.has(number)) < min(a.size, b.size)
}

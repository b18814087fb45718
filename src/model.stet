// Predicts how Linux divides processor time: among the outermost groups first, then among what each
// of them holds, and so on down to the threads.
import ./fair { Bid, FineWeight, Share, one_processor }
import ./limits { Limit, is_covered, peak_of, total_of }
import ./machine { Group, Job, Machine, PhaseLength, Phases, Processor, Thread }
import ./priority

// Returns a share for each of the machine's threads, on average over the whole measurement.
pub fn thread_shares(machine: Machine) -> List<Share> {
  claim result.size == machine.threads.size

  // No thread is predicted more than one processor for the time it was there, or more than it would
  // use.
  claim every at, share in result {
    share * machine.phases.sum() <= one_processor * presence(machine.phases, machine.threads[at])
  }

  claim every at, share in result {
    share * machine.phases.sum() <= demand(machine.phases, machine.threads[at])
  }

  claim every at, share in result { share <= peak_of(machine.threads[at]) }

  // The shares never exceed the capacity of the machine, or of a limited part of it.
  claim result.sum() <= machine.capacity()
  claim every limit in machine.limits { is_within(limit, result) }

  claim if machine.phases.size == 1 { result == phase_shares(machine, 0) }

  if machine.phases.size == 1 { return phase_shares(machine, 0) }

  divided(weighted_totals(machine), machine.phases.sum())
}

// Adds up how long each of the threads was there.
spec fn presence(phases: [PhaseLength], thread: Thread) -> Int {
  claim result >= 0

  length = phases.last() else return 0
  presence(phases[..phases.size - 1], thread) + length * (thread.counts.get(phases.size - 1) else 0)
}

spec fn demand(phases: [PhaseLength], thread: Thread) -> Int {
  thread.want * presence(phases, thread)
}

// Adds up each phase's shares, times its length.
fn weighted_totals(machine: Machine) -> List<Share> {
  claim result.size == machine.threads.size
  claim every at, total in result { total <= demand(machine.phases, machine.threads[at]) }
  claim every at, total in result { total <= peak_of(machine.threads[at]) * machine.phases.sum() }
  claim result.sum() <= machine.capacity() * machine.phases.sum()
  claim every limit in machine.limits {
    total_of(limit.members, result) <= limit.capacity * machine.phases.sum()
  }

  var totals = List.filled(machine.threads.size, Share(0))
  for phase, length in machine.phases {
    invariant every at, total in totals {
      total <= demand(machine.phases[..phase], machine.threads[at])
    }

    invariant every at, total in totals {
      total <= peak_of(machine.threads[at]) * machine.phases[..phase].sum()
    }

    invariant totals.sum() <= machine.capacity() * machine.phases[..phase].sum()
    invariant every limit in machine.limits {
      total_of(limit.members, totals) <= limit.capacity * machine.phases[..phase].sum()
    }

    totals = plus_scaled(totals, phase_shares(machine, phase), length)
  }

  totals
}

fn plus_scaled(totals: [Share], shares: [Share], length: PhaseLength) -> List<Share> {
  require totals.size == shares.size
  claim result.size == totals.size
  claim every at, total in result { total == totals[at] + shares[at] * length }
  claim result.sum() == totals.sum() + shares.sum() * length
  claim every members: List<Bool> {
    total_of(members, result) == total_of(members, totals) + total_of(members, shares) * length
  }

  sums = List.filled_by(totals.size, at => Share(totals[at] + shares[at] * length))
  prove every members: List<Bool> {
    total_of(members, sums) == total_of(members, totals) + total_of(members, shares) * length
  } by {
    totals_add_up(members, sums, totals, shares, length)
  }

  sums
}

fn divided(totals: [Share], whole: PhaseLength) -> List<Share> {
  claim result.size == totals.size
  claim every at, share in result { share * whole <= totals[at] }
  claim result.sum() * whole <= totals.sum()
  claim every members: List<Bool> {
    total_of(members, result) * whole <= total_of(members, totals)
  }

  shares = totals.map(total => Share(total / whole))
  prove every members: List<Bool> {
    total_of(members, shares) * whole <= total_of(members, totals)
  } by {
    totals_scale(members, shares, totals, whole)
  }

  shares
}

proof fn totals_add_up(
  members: [Bool],
  sums: [Share],
  first: [Share],
  second: [Share],
  factor: Int,
) {
  require first.size == sums.size and second.size == sums.size
  require every at, sum in sums { sum == first[at] + second[at] * factor }
  claim total_of(members, sums) == total_of(members, first) + total_of(members, second) * factor

  if sums.size > 0 {
    last = sums.size - 1
    totals_add_up(members, sums[..last], first[..last], second[..last], factor)
    total_has_last(members, sums)
  }
}

proof fn totals_scale(members: [Bool], parts: [Share], wholes: [Share], factor: Int) {
  require parts.size == wholes.size
  require every at, part in parts { part * factor <= wholes[at] }
  claim total_of(members, parts) * factor <= total_of(members, wholes)

  if parts.size > 0 {
    last = parts.size - 1
    totals_scale(members, parts[..last], wholes[..last], factor)
    total_has_last(members, parts)
  }
}

proof fn total_has_last(members: [Bool], shares: [Share]) {
  require shares.size > 0
  claim total_of(members, shares)
    == total_of(members, shares[..shares.size - 1])
      + if members.get(shares.size - 1) == true { shares[shares.size - 1] } else { 0 }
}

// Returns what each of the machine's threads gets during one phase.
fn phase_shares(machine: Machine, phase: Size) -> List<Share> {
  claim result.size == machine.threads.size

  // No thread is predicted more than one processor, or more than it would use.
  claim every at, share in result { share <= one_processor * machine.threads[at].counts[phase] }
  claim every at, share in result { share <= machine.threads[at].want_in(phase) }
  claim every thread in machine.threads { phase < thread.counts.size }

  // The shares never exceed the capacity of the machine, or of a limited part of it.
  claim result.sum() <= machine.capacity()
  claim every limit in machine.limits { is_within(limit, result) }

  // A thread only gets less than it wants if the machine is used up, or a limit that it's under is.
  claim result.sum() + rounding(machine.threads, 0) >= machine.capacity()
    or every at, share in result {
      share == machine.threads[at].want_in(phase) or is_held_back(machine, result, at)
    }

  // So if no affinity or quota is in the way, what one thread can't use goes to the others.
  claim if machine.limits.is_empty() {
    result.sum() + rounding(machine.threads, 0)
      >= min(machine.capacity(), machine.threads.sum(thread => thread.want_in(phase)))
  }

  wants = ceilings(machine, phase)
  share_out(machine.capacity(), group_weights(machine), machine.threads, phase, wants, 0)
}

spec fn is_within(limit: Limit, shares: [Share]) -> Bool {
  total_of(limit.members, shares) <= limit.capacity
}

spec fn is_held_back(machine: Machine, shares: [Share], thread: Int) -> Bool {
  any limit in machine.limits {
    limit.members.get(thread) == true
      and total_of(limit.members, shares) + rounding(machine.threads, 0) >= limit.capacity
  }
}

// Rounding may lose a millionth of a processor for each thread, at each level from `depth` inward.
spec fn rounding(threads: [Thread], depth: Int) -> Int {
  threads.sum(thread => max(thread.groups.size - depth, 0) + 1)
}

// A group is never predicted more than its quota. This starts from what was read, and so doesn't
// rely on a machine's list of limits being complete.
pub proof fn quotas_are_kept(
  processors: List<Processor>,
  jobs: List<Job>,
  groups: List<Group>,
  threads: List<Thread>,
  phases: Phases,
) {
  claim if Machine.new(processors, jobs, groups, threads, phases) returns machine {
    every position, group in groups {
      if group.quota is some(quota) {
        total_of(machine.threads.map(thread => thread.groups.has(position)), thread_shares(machine))
          <= quota
      }
    }
  }
}

// Returns what each thread would get if only the limits were in its way.
fn ceilings(machine: Machine, phase: Size) -> List<Share> {
  claim result.size == machine.threads.size
  claim every at, share in result { share <= machine.threads[at].want_in(phase) }
  claim every limit in machine.limits { is_within(limit, result) }
  claim every at, share in result {
    share == machine.threads[at].want_in(phase) or is_held_back(machine, result, at)
  }

  var shares = List.filled(machine.threads.size, Share(0))
  var asked = machine.threads.map(thread => thread.want_in(phase))

  // One limit may cut threads that another had made room for, so that room is offered again. Each
  // round but the last uses up another limit.
  loop {
    shares = topped_up(machine, phase, shares, asked)
    asked = still_asked(machine, phase, shares)
    if asked.all(more => more == 0) { return shares }
  }
}

// Adds as much of what's asked as each of the limits, in turn, has room for.
fn topped_up(machine: Machine, phase: Size, shares: [Share], asked: [Share]) -> List<Share> {
  require asked.size == shares.size
  claim result.size == shares.size
  claim every at, share in result { share <= shares[at] + asked[at] }
  claim every limit in machine.limits { is_within(limit, result) }

  var extra = copy asked
  for done, limit in machine.limits {
    invariant every at, more in extra { more <= asked[at] }
    invariant every earlier in machine.limits[..done] {
      total_of(earlier.members, shares) + total_of(earlier.members, extra) <= earlier.capacity
    }

    extra = confine(machine, phase, limit, limit.capacity - limit.select(shares).sum(), extra)
  }

  List.filled_by(shares.size, at => Share(shares[at] + extra[at]))
}

// Returns how much more each thread wants, or 0 if it's under a limit that's used up.
fn still_asked(machine: Machine, phase: Size, shares: [Share]) -> List<Share> {
  require shares.size == machine.threads.size
  claim result.size == shares.size
  claim every at, more in result {
    more == machine.threads[at].want_in(phase) - shares[at]
      or (more == 0 and is_held_back(machine, shares, at))
  }

  lost_to_rounding = machine.threads.sum(thread => thread.groups.size + 1)
  used_up =
    machine.limits.filter(limit => limit.select(shares).sum() + lost_to_rounding >= limit.capacity)
  List.filled_by(shares.size, at => {
    if used_up.any(limit => limit.members[at]) {
      0
    } else {
      machine.threads[at].want_in(phase) - shares[at]
    }
  })
}

// Cuts the shares of a limit's members to fit its room, and leaves the others as they are.
fn confine(
  machine: Machine,
  phase: Size,
  limit: Limit,
  room: Share,
  shares: [Share],
) -> List<Share> {
  claim result.size == shares.size
  claim every at, share in result { share <= shares[at] }
  claim total_of(limit.members, result) <= room

  weights = weights_within(machine, phase, limit)
  inside = share_out(room, weights, machine.threads, phase, limit.select(shares), 0)
  List.filled_by(shares.size, at => if limit.members[at] { inside[at] } else { shares[at] })
}

fn group_weights(machine: Machine) -> List<FineWeight> {
  machine.groups.map(group => fair.fine(group.priority.weight()))
}

// Linux spreads a group's weight over the processors in proportion to its load on each. So among a
// limit's members, a group only has the part of its weight that's theirs.
fn weights_within(machine: Machine, phase: Size, limit: Limit) -> List<FineWeight> {
  var weights = group_weights(machine)
  wants = machine.threads.map(thread => thread.want_in(phase))
  _ = scale_to_members(edit weights, machine.threads, phase, wants, limit.members, 0)
  weights
}

// Takes threads whose first `depth` groups are the same, and returns the part of their load that's
// the members'. Scales the weight of each group further in by its own such part.
fn scale_to_members(
  edit weights: [FineWeight],
  threads: [Thread],
  phase: Size,
  wants: [Share],
  members: [Bool],
  depth: Size,
) -> F64 {
  var total_load = 0.0, members_load = 0.0
  for Contender { start, end, bid, .. } in contenders_at(depth, weights, threads, phase, wants) {
    var part = if members[start] { 1.0 } else { 0.0 }
    var awake = min(bid.want, threads[start].want)
    if threads[start].groups.get(depth) is some(group) {
      part = scale_to_members(
        edit weights,
        threads[start..end],
        phase,
        wants[start..end],
        members[start..end],
        depth + 1,
      )
      weights[group] = (F64(bid.weight) * part).round().to_int_clamped(1, bid.weight)
      awake = min(bid.want, one_processor)
    }

    // Something is only a load while it's awake.
    load = F64(bid.weight) * F64(awake)
    total_load += load
    members_load += load * part
  }

  if total_load == 0.0 { 0.0 } else { members_load / total_load }
}

// Returns a share for each of the machine's jobs.
pub fn job_shares(machine: Machine) -> List<Share> {
  claim result.size == machine.jobs.size
  claim result.sum() <= machine.capacity()

  // A job is credited with all of its own threads' time, and with nobody else's.
  claim every job, share in result {
    share == credited(machine.threads, thread_shares(machine), job)
  }

  // So it's never predicted more than one processor for the time that each thread was there, or
  // more than they would use.
  claim every job, share in result {
    share * machine.phases.sum()
      <= one_processor * machine.threads.sum(thread => if thread.job == job {
        presence(machine.phases, thread)
      } else {
        0
      })
  }

  claim every job, share in result {
    share * machine.phases.sum() <= machine.threads.sum(thread => if thread.job == job {
      demand(machine.phases, thread)
    } else {
      0
    })
  }

  // All of the remaining time belongs to other work.
  claim result.sum() + credited(machine.threads, thread_shares(machine), none)
    == thread_shares(machine).sum()

  var totals = List.filled(machine.jobs.size, Share(0))
  shares = thread_shares(machine)
  for at, share in shares {
    invariant totals.sum() + credited(machine.threads, shares[..at], none) == shares[..at].sum()
    invariant every job, total in totals { total == credited(machine.threads, shares[..at], job) }

    if machine.threads[at].job is some(job) { totals[job] += share }
  }

  totals
}

// Returns the share of all the work that's in none of the jobs.
pub fn other_share(machine: Machine) -> Share {
  claim result == credited(machine.threads, thread_shares(machine), none)

  // The report lists it below the jobs, and that whole column stays within the capacity.
  claim job_shares(machine).sum() + result <= machine.capacity()

  thread_shares(machine).sum() - job_shares(machine).sum()
}

// Adds up the shares of one job's threads, or with none, those of the other work.
spec fn credited(threads: [Thread], shares: [Share], job: Int?) -> Int {
  range_list(0, shares.size)
    .sum(at => if at < threads.size and threads[at].job == job { shares[at] } else { 0 })
}

// A run of threads that competes as one. It's either a group or a single `Thread`.
data Contender { start: Size, end: Size, bid: Bid, is_group: Bool }

// Divides the capacity among threads whose first `depth` groups are the same.
fn share_out(
  capacity: Share,
  weights: [FineWeight],  // one for each group
  threads: [Thread],
  phase: Size,
  wants: [Share],
  depth: Size,
) -> List<Share> {
  require wants.size == threads.size
  claim result.size == threads.size
  claim every at, share in result { share <= wants[at] }
  claim result.sum() <= capacity
  claim result.sum() + rounding(threads, depth) >= min(capacity, wants.sum())
  claim if wants.sum() <= capacity { result == wants }

  if wants.sum() <= capacity { return copy wants }

  contenders = contenders_at(depth, weights, threads, phase, wants)
  portions = fair.divide(capacity, contenders.map(contender => contender.bid))
  var shares = List<Share>()
  for at, contender in contenders {
    invariant shares.size == if at == 0 { 0 } else { contenders[at - 1].end }
    invariant shares.sum() <= portions[..at].sum()
    invariant shares.sum() + rounding(threads[..shares.size], depth) >= portions[..at].sum() + at
    invariant wants[..shares.size].sum() == contenders[..at].sum(each => each.bid.want)

    Contender { start, end, is_group, .. } = contender
    if is_group {
      prove rounding(threads[start..end], depth) >= rounding(threads[start..end], depth + 1) + 1
      shares.append(
        share_out(portions[at], weights, threads[start..end], phase, wants[start..end], depth + 1)
      )
    } else {
      shares.push(portions[at])
    }
  }

  shares
}

fn contenders_at(
  depth: Size,
  weights: [FineWeight],
  threads: [Thread],
  phase: Size,
  wants: [Share],
) -> List<Contender> {
  require wants.size == threads.size

  // The runs follow one another, and cover all of the threads.
  claim every at, run in result {
    run.start == if at == 0 { 0 } else { result[at - 1].end }
  }

  claim threads.size == if result.is_empty() { 0 } else { result[result.size - 1].end }
  claim every run in result { run.start < run.end <= threads.size }
  claim every run in result {
    run.is_group or (run.end == run.start + 1 and run.bid.want == wants[run.start])
  }

  claim every run in result { run.bid.want == wants[run.start..run.end].sum() }
  claim every run in result {
    if run.is_group { threads[run.start].groups.size > depth }
  }

  var contenders = List<Contender>(), start = 0
  while start < threads.size {
    first = threads[start]
    group = first.groups.get(depth)
    var end = start + 1
    weight = if group is some(position) {
      while end < threads.size and threads[end].groups.get(depth) == group { end += 1 }
      weights[position]
    } else {
      fair.combined(priority.thread_weight(first.policy, first.nice), first.counts[phase])
    }

    bid = Bid { weight, want: wants[start..end].sum() }
    contenders.push(Contender { start, end, bid, is_group: group is not none })
    start = end
  }

  contenders
}

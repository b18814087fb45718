// Explains what nice does for a job, by asking the model what would happen if things were
// otherwise.
import ./changes { Change, Lever, concerns, lasts, only_lowers }
import ./fair { Share }
import ./machine { Machine, Thread, noticeable }
import ./model
import ./priority { Nice, Policy, lowest_nice }

pub type Reason =
  | sleeping
  | short_lived  // Its time went to threads that have ended.
  | ignores_nice(Policy)
  | missed_threads(count: Size, if_reniced: Figure)
  | matched  // The threads beside it were lowered as far.
  | worked(at_zero: Figure)
  | starved   // It has almost nothing left to give up.
  | no_rival  // Nothing else would use its time.
  | needs_more(at_lowest: Figure)
  | alone_in_group  // Its rivals are all in other groups.
  | outweighs       // Even nice 19 leaves it all that it can use.

// Other nice values for a job's threads.
pub type WhatIf = all_at(Nice) | none_lowered

// A share that an explanation states, and what it supposes.
pub data Figure { what_if: WhatIf, share: Share }

// Why no lasting change would lower a job that works frame by frame.
pub type Obstacle =
  | own_sessions
  | own_control_groups
  | fixed_starter  // Its frames could go lower, but not what starts them.
  | no_effect

pub data Explanation {
  nice: Nice,  // what the job's owner seems to have asked for
  reason: Reason,
  obstacle: Obstacle?,
}

pub fn explain(machine: Machine, job: Size) -> Explanation {
  later = machine.later_for(job)
  nice = intended_nice(later, job)
  Explanation { nice, reason: reason(later, job, nice), obstacle: obstacle(machine, job) }
}

fn obstacle(machine: Machine, job: Size) -> Obstacle? {
  if not machine.works_in_frames(job) or remedy(machine, job) is not none { return none }

  passing =
    enclosing_groups(machine, job).filter(group => machine.groups[group].lifetime is not :lasting)
  if passing.any(group => machine.groups[group].is_session()) { return :own_sessions }
  if not passing.is_empty() { return :own_control_groups }

  later = machine.later()
  at_lowest = figure(later, job, :all_at(lowest_nice))
  would_work = is_clearly_less(at_lowest.share, model.job_shares(later)[job])
  if would_work { :fixed_starter } else { :no_effect }
}

// `renice -p` sets the first thread, even if it's asleep. Other sleeping threads are left out,
// since some libraries lower their own helpers.
fn intended_nice(machine: Machine, job: Size) -> Nice {
  first = machine.threads.filter(thread => thread.ids.has(machine.jobs[job].process))
  (first + machine.main_threads(job)).map(thread => thread.nice).max()
    else panic("a job has a thread")
}

fn reason(machine: Machine, job: Size, nice: Nice) -> Reason {
  busy = machine.busy_threads(job)
  if busy.is_empty() {
    return if machine.has_unseen_work(job) { :short_lived } else { :sleeping }
  }

  if busy.all(thread => thread.policy is not :normal) { return :ignores_nice(busy[0].policy) }

  share = model.job_shares(machine)[job]
  if nice > 0 {
    missed =
      machine.whole_count(busy.filter(thread => thread.policy is :normal and thread.nice < nice))
    if_reniced = figure(machine, job, :all_at(nice))
    if is_clearly_less(if_reniced.share, share) { return :missed_threads(missed, if_reniced) }

    at_zero = figure(machine, job, :none_lowered)
    if is_clearly_less(share, at_zero.share) {
      return if is_matched(machine, job, nice) { :matched } else { :worked(at_zero) }
    }
  }

  if share < noticeable / 10 { return :starved }
  if not would_gain(machine, job, _ => true) { return :no_rival }

  at_lowest = figure(machine, job, :all_at(lowest_nice))
  if is_clearly_less(at_lowest.share, share) { return :needs_more(at_lowest) }

  if would_gain(machine, job, other => is_ranked_against(busy, other)) {
    :outweighs
  } else {
    :alone_in_group
  }
}

// Returns what the share that a reason states comes to on a machine, if it states one.
pub fn stated_share(machine: Machine, job: Size, given: Reason) -> Share? {
  match given {
    :missed_threads(_, stated) | :worked(stated) | :needs_more(stated) =>
      figure(machine.later_for(job), job, stated.what_if).share
    else => none
  }
}

// A change of up to a twentieth counts as nothing.
fn is_clearly_less(after: Share, before: Share) -> Bool { (before - after) * 20 > before }

fn figure(take machine: Machine, job: Size, what_if: WhatIf) -> Figure {
  for edit thread in machine.threads {
    if thread.job != job { continue }
    thread.nice = match what_if {
      :all_at(nice) => nice
      :none_lowered => min(thread.nice, 0)
    }
  }

  Figure { what_if, share: model.job_shares(machine)[job] }
}

// Says whether the chosen threads would take a twentieth or more of the job's time if it stopped.
fn would_gain(take machine: Machine, job: Size, is_chosen: fn(Thread) -> Bool) -> Bool {
  share = model.job_shares(machine)[job]
  before = model.thread_shares(machine)
  for edit thread in machine.threads {
    if thread.job == job { thread.want = 0 }
  }

  var gain = 0
  for at, after in model.thread_shares(machine) {
    thread = machine.threads[at]
    if thread.job != job and is_chosen(thread) { gain += after - before[at] }
  }

  gain * 20 >= share
}

// A thread's nice value ranks it against all that's inside its innermost group. Real-time threads
// are in no group, but that's because they aren't ranked with the others at all.
fn is_ranked_against(threads: [Thread], other: Thread) -> Bool {
  other.policy is not :real_time and threads.any(thread => {
    thread.policy is not :real_time
      and other.groups.first_items(thread.groups.size) == thread.groups
  })
}

// Returns the other busy threads that the job's nice value ranks it against.
pub fn neighbors(machine: Machine, job: Size) -> List<Thread> {
  busy = machine.busy_threads(job)
  machine.threads.filter(
    other => other.job != job and other.is_busy() and is_ranked_against(busy, other)
  )
}

// An idle thread's weight stays as it is, so lowerings only cancel out where there's none.
fn is_matched(machine: Machine, job: Size, nice: Nice) -> Bool {
  others = neighbors(machine, job)
  busy = machine.busy_threads(job)
  not others.is_empty()
    and (busy + others).all(thread => thread.policy is not :idle)
    and others.all(
      other => other.nice == nice and busy.any(thread => thread.groups == other.groups)
    )
}

// Returns the gentlest single change that halves a job's share, preferring renice and then the
// innermost group. If none does, returns the one that comes closest, unless that does nothing too.
pub fn remedy(machine: Machine, job: Size) -> Change? {
  claim if result is some(change) {
    only_lowers(machine, change) and lasts(machine, change) and concerns(machine, change, job)
  }

  var candidates: Lever = changes.job_lever(machine, job)
  for group in enclosing_groups(machine, job) {
    invariant every change in candidates {
      only_lowers(machine, change) and lasts(machine, change) and concerns(machine, change, job)
    }

    candidates.append(changes.group_lever(machine, group))
  }

  share = model.job_shares(machine.later_for(job))[job]
  after = candidates.map(change => model.job_shares(changes.applied(machine, [change]))[job])
  best = try (after.find_where(left => left * 2 <= share) else after.find_min_by(left => left))
  if is_clearly_less(after[best], share) { candidates[best] } else { none }
}

fn enclosing_groups(machine: Machine, job: Size) -> List<Size> {
  claim every group in result {
    machine.threads.any(thread => thread.job == job and thread.groups.has(group))
  }

  Set.of(machine.busy_threads(job).flat_map(thread => thread.groups.reversed())).keys()
}

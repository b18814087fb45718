// The changes of priority that may be suggested. Every suggestion is made here.
import ./machine { Machine, Thread }
import ./priority { GroupPriority, Nice, highest_nice, lowest_nice, thread_weight }

// Jobs, threads and groups are given by their positions in the machine.
pub type Change =
  | renice(job: Size, threads: List<Size>, nice: Nice)
  // Lowers all of a job's threads, and so its later frames, alike.
  | shift(job: Size, steps: Steps)
  // Lowers a long frame that missed its script's renice to where later frames will be anyway.
  | level(job: Size)
  | regroup(group: Size, priority: GroupPriority)

// This many steps take a thread from the highest priority to the lowest, so more would do nothing.
const most_steps = lowest_nice - highest_nice

pub type Steps = Int where 1 <= it <= most_steps

// The settings that one job or one group could be lowered to, gentlest first.
pub type Lever = List<Change>

// Says that a change lowers something, and all that it touches. It may only renice its job's own
// threads, where nice has an effect, and may only lower a group that holds some of the jobs' work.
pub spec fn only_lowers(machine: Machine, change: Change) -> Bool {
  match change {
    :renice(job, threads, nice) => threads.size > 0 and every at in threads {
      at < machine.threads.size
        and machine.threads[at].job == job
        and machine.threads[at].ids.size > 0
        and machine.threads[at].policy is :normal
        and machine.threads[at].nice < nice
    }
    :shift(job, _) => any thread in machine.threads {
      thread.job == job and not thread.is_frame() and can_renice(thread, lowest_nice)
    }
    :level(job) => any thread in machine.threads {
      thread.job == job and not thread.is_frame() and can_renice(thread, thread.later_nice())
    }
    :regroup(group, lowered) => group < machine.groups.size
      and is_below(lowered, machine.groups[group].priority)
      and is_settable(lowered)
      and machine.threads.any(thread => thread.job is not none and thread.groups.has(group))
  }
}

spec fn is_below(new: GroupPriority, current: GroupPriority) -> Bool {
  match new {
    :session_nice(nice) => current is :session_nice(was) and nice > was
    :cpu_weight(weight) => current is :cpu_weight(was) and weight < was
    :cpu_shares(shares) => current is :cpu_shares(was) and shares < was
  }
}

// A session's nice value can only be negative by root's choice, and cpu.weight refuses 0.
spec fn is_settable(priority: GroupPriority) -> Bool {
  match priority {
    :session_nice(nice) => nice >= 0
    :cpu_weight(weight) => weight >= 1
    :cpu_shares(_) => true
  }
}

// The settings run in different directions, so this checks `only_lowers` against what matters to a
// job's owner: the scheduler gives less weight to everything that the change names.
pub proof fn lowering_takes_weight_away(machine: Machine, change: Change) {
  require only_lowers(machine, change)

  claim match change {
    :renice(_, threads, nice) => every at in threads {
      thread_weight(machine.threads[at].policy, nice)
        < thread_weight(machine.threads[at].policy, machine.threads[at].nice)
    }
    :shift(_, _) | :level(_) => true  // commands.stet makes these by renices that only lower.
    :regroup(group, lowered) => lowered.weight() < machine.groups[group].priority.weight()
  }
}

// Says that changes can be made together. They set absolute values, so a second change to a job, a
// thread or a group could raise it again.
pub spec fn is_safe_plan(machine: Machine, plan: [Change]) -> Bool {
  (every change in plan { only_lowers(machine, change) and lasts(machine, change) })
    and every later in 0..plan.size {
      every earlier in 0..later { not overlap(plan[earlier], plan[later]) }
    }
}

spec fn overlap(first: Change, second: Change) -> Bool {
  match first {
    :renice(job, threads, _) => match second {
      :renice(other, others, _) => job == other or threads.any(at => others.has(at))
      :shift(other, _) | :level(other) => job == other
      :regroup(_, _) => false
    }
    :shift(job, _) | :level(job) => match second {
      :renice(other, _, _) | :shift(other, _) | :level(other) => job == other
      :regroup(_, _) => false
    }
    :regroup(group, _) => second is :regroup(other, _) and group == other
  }
}

// Says that a change will still be in force in later frames. A plain renice would miss what they
// add to their starter's nice value, and a group that a frame made for itself ends with it.
pub spec fn lasts(machine: Machine, change: Change) -> Bool {
  match change {
    :renice(job, _, _) => every thread in machine.threads {
      thread.job != job or not thread.is_frame()
    }
    :shift(_, _) | :level(_) => true
    :regroup(group, _) => group < machine.groups.size and machine.groups[group].lifetime is :lasting
  }
}

// Says that a change is to this job, or to a group that holds one of its threads.
pub spec fn concerns(machine: Machine, change: Change, job: Int) -> Bool {
  match change {
    :renice(reniced, _, _) | :shift(reniced, _) | :level(reniced) => reniced == job
    :regroup(group, _) =>
      machine.threads.any(thread => thread.job == job and thread.groups.has(group))
  }
}

// Numbers the things that can be changed, with the jobs first and then the groups.
pub spec fn target(machine: Machine, change: Change) -> Int {
  match change {
    :renice(job, _, _) | :shift(job, _) | :level(job) => job
    :regroup(group, _) => machine.jobs.size + group
  }
}

// Returns a lever for each job, and then for each group. It's empty if there's nothing to lower.
pub fn levers(machine: Machine) -> List<Lever> {
  claim every at, lever in result {
    every change in lever {
      only_lowers(machine, change) and lasts(machine, change) and target(machine, change) == at
    }
  }

  List.filled_by(machine.jobs.size, job => job_lever(machine, job))
    + List.filled_by(machine.groups.size, group => group_lever(machine, group))
}

pub fn job_lever(machine: Machine, job: Size) -> Lever {
  claim every change in result { change is not :regroup(_, _) }
  claim every change in result {
    only_lowers(machine, change) and lasts(machine, change) and target(machine, change) == job
  }

  if machine.works_in_frames(job) { return shift_lever(machine, job) }

  busy = machine.busy_threads(job)
  var lever = Lever()
  for nice in highest_nice + 1..=lowest_nice {
    if not busy.any(thread => can_renice(thread, nice)) { continue }

    lever.push(renice_to(machine, job, nice) else panic("there's that busy thread"))
  }

  lever
}

// Returns the renice of all of a job's threads that it would lower, unless there are none.
pub fn renice_to(machine: Machine, job: Size, nice: Nice) -> Change? {
  claim if result is some(change) {
    change is :renice(reniced, _, value)
      and reniced == job
      and value == nice
      and only_lowers(machine, change)
  }

  // It leaves none out.
  claim every at, thread in machine.threads {
    if thread.job == job and can_renice(thread, nice) {
      result is some(:renice(_, threads, _)) and threads.has(at)
    }
  }

  // renice sets a value, and so would raise a thread that's already below it.
  threads = List.filled_by(machine.threads.size, at => Size(at)).filter(at => {
    thread = machine.threads[at]
    thread.job == job and can_renice(thread, nice)
  })

  if threads.is_empty() { none } else { :renice(job, threads, nice) }
}

// Frames inherit their nice value from whichever thread starts them, and may add to it. If every
// thread goes down by the same steps, so does every frame, however it's started.
fn shift_lever(machine: Machine, job: Size) -> Lever {
  claim every change in result {
    change is :shift(shifted, _) | :level(shifted)
      and shifted == job
      and only_lowers(machine, change)
  }

  if not can_shift(machine, job) { return [] }

  busy = machine.busy_threads(job).filter(thread => thread.policy is :normal)
  var lever = Lever()
  if leveling(machine, job) is some(level) { lever.push(level) }
  for steps in 1..=most_steps {
    if busy.any(thread => thread.later_nice(steps) > thread.later_nice(steps - 1)) {
      lever.push(:shift(job, steps))
    }
  }

  lever
}

// Returns none unless the job has a long frame that's behind its later ones.
pub fn leveling(machine: Machine, job: Size) -> Change? {
  claim if result is some(change) { change == :level(job) and only_lowers(machine, change) }

  if machine.works_in_frames(job) and machine.has_frame_behind(job) { :level(job) } else { none }
}

// Returns the gentlest shift that leaves none of a job's main threads short of a nice value.
pub fn shift_to(machine: Machine, job: Size, nice: Nice) -> Change? {
  claim if result is some(change) {
    change is :shift(shifted, _) and shifted == job and only_lowers(machine, change)
  }

  claim if result is some(:shift(_, steps)) {
    reaches(machine, job, steps, nice)
      and (steps == 1 or not reaches(machine, job, steps - 1, nice))
  }

  if not can_shift(machine, job) { return none }

  threads = machine.ranked_threads(job)
  for steps in 1..=most_steps {
    if threads.all(thread => thread.later_nice(steps) >= nice) { return :shift(job, steps) }
  }

  none
}

pub spec fn reaches(machine: Machine, job: Size, steps: Size, nice: Nice) -> Bool {
  every thread in machine.main_threads(job) {
    if thread.policy is :normal { thread.later_nice(steps) >= nice }
  }
}

fn can_shift(machine: Machine, job: Size) -> Bool {
  machine.threads.any(thread => {
    thread.job == job and not thread.is_frame() and can_renice(thread, lowest_nice)
  })
}

pub fn can_renice(thread: Thread, nice: Nice) -> Bool {
  thread.ids.size > 0 and thread.policy is :normal and thread.nice < nice
}

// A group that holds none of the jobs' work is somebody else's business.
pub fn group_lever(machine: Machine, group: Size) -> Lever {
  claim every change in result { change is :regroup(_, _) }
  claim every change in result {
    only_lowers(machine, change)
      and lasts(machine, change)
      and target(machine, change) == machine.jobs.size + group
  }

  holds_a_job = any job in 0..machine.jobs.size {
    machine.busy_threads(job).any(thread => thread.groups.has(group))
  }

  if not holds_a_job or machine.groups[group].lifetime is not :lasting { return [] }

  var lever = Lever(), current = machine.groups[group].priority
  while next_lower(current) is some(lowered) {
    invariant current == machine.groups[group].priority
      or is_below(current, machine.groups[group].priority)

    lever.push(:regroup(group, lowered))
    current = lowered
  }

  lever
}

// A control group's weight falls by a fifth at each step, as it does for each step of nice.
fn next_lower(current: GroupPriority) -> GroupPriority? {
  claim if result is some(lowered) { is_below(lowered, current) and is_settable(lowered) }

  match current {
    // Only root may give a session a negative nice value, even one that lowers it.
    :session_nice(nice) if nice < lowest_nice => :session_nice(max(nice + 1, 0))
    :cpu_weight(weight) if weight > 1 => :cpu_weight(weight * 4 / 5)
    :cpu_shares(shares) if shares > 2 => :cpu_shares(shares * 4 / 5)
    else => none
  }
}

// Returns the machine as it would be after the changes, in later frames.
pub fn applied(original: Machine, changes: [Change]) -> Machine {
  var machine = original.later()
  for change in changes {
    match change {
      :renice(_, threads, nice) => for at in threads { machine.threads[at].nice = nice }
      :shift(job, steps) => for edit thread in machine.threads {
        if thread.job == job and thread.policy is :normal { thread.nice = thread.later_nice(steps) }
      }
      :level(_) => {}  // That only concerns the current frame.
      :regroup(group, lowered) => machine.groups[group].priority = lowered
    }
  }

  machine
}

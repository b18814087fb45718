// Works out what to offer a job when the user has chosen the nice value.
import ./changes { Change, concerns, lasts, only_lowers, reaches }
import ./machine { Machine }
import ./priority { Nice, lowest_nice }

pub type ChosenNice = Int where 0 <= it <= lowest_nice, "has to be from 0 to 19"

// The change that takes a job to the chosen value, or why there's none.
pub type Offer =
  | lower(Change)
  | there_already
  | beyond_already  // Getting there would raise a priority.
  | ignores_nice
  | fixed_starter  // What starts its frames can't be reniced far enough.

pub fn offer(machine: Machine, job: Size, nice: ChosenNice) -> Offer {
  claim if result is :lower(change) {
    only_lowers(machine, change) and lasts(machine, change) and concerns(machine, change, job)
  }

  claim if result is :lower(change) { goes_to(machine, change, job, nice) }

  // If later frames won't be short of the value, they're left as they would have been.
  claim if result is :lower(change) and later_nices(machine, job).all(each => each >= nice) {
    change is :level(_)
  }

  // A steady job that's short of the value always gets a command, whatever that does to its share.
  claim if not machine.works_in_frames(job) {
    (result is :lower(_)) == later_nices(machine, job).any(each => each < nice)
  }

  now = later_nices(machine, job)
  if now.is_empty() { return :ignores_nice }

  if now.all(each => each >= nice) {
    // Later frames may be at the value while a long one isn't yet.
    if now.has(nice) and changes.leveling(machine, job) is some(level) { return :lower(level) }
    return if now.all(each => each == nice) { :there_already } else { :beyond_already }
  }

  if machine.works_in_frames(job) {
    shift = changes.shift_to(machine, job, nice) else return :fixed_starter
    return :lower(shift)
  }

  :lower(changes.renice_to(machine, job, nice) else panic("a steady job's threads are still there"))
}

// Says that a change takes a job to a value. A renice leaves none of its threads short of it, and a
// shift is the gentlest that leaves no main thread short in later frames. Leveling is only for a
// job whose later frames are there already.
pub spec fn goes_to(machine: Machine, change: Change, job: Size, nice: Nice) -> Bool {
  match change {
    :renice(_, threads, value) => value == nice and every at, thread in machine.threads {
      is_short = thread.policy is :normal and thread.nice < nice
      if thread.job == job and thread.ids.size > 0 and is_short { threads.has(at) }
    }
    :shift(_, steps) =>
      reaches(machine, job, steps, nice) and not reaches(machine, job, steps - 1, nice)
    :level(_) => reaches(machine, job, 0, nice)
    :regroup(_, _) => false
  }
}

// Returns the nice values of a job's ranked threads.
pub fn nices(machine: Machine, job: Size) -> List<Nice> {
  machine.ranked_threads(job).map(thread => thread.nice)
}

// Returns what those values will be in later frames, if nothing is changed.
pub fn later_nices(machine: Machine, job: Size) -> List<Nice> {
  machine.ranked_threads(job).map(thread => thread.later_nice())
}

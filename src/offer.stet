// Works out what to offer a job when the user has chosen the nice value.
import ./changes { Change, concerns, lasts, only_lowers }
import ./machine { Machine }
import ./priority { Nice, lowest_nice }

pub type ChosenNice = Int where 0 <= it <= lowest_nice, "has to be from 0 to 19"

// The change that takes a job to the chosen value, or why there's none.
pub type Offer =
  | lower(Change)
  | there_already
  | beyond_already  // Getting there would raise a priority.
  | ignores_nice
  | fixed_starter  // What starts its frames can't be reniced far enough.

pub fn offer(machine: Machine, job: Size, nice: ChosenNice) -> Offer {
  claim if result is :lower(change) {
    only_lowers(machine, change) and lasts(machine, change) and concerns(machine, change, job)
  }

  now = nices(machine.later(), job)
  if now.is_empty() { return :ignores_nice }
  if now.all(each => each == nice) { return :there_already }
  if now.all(each => each >= nice) { return :beyond_already }

  if machine.works_in_frames(job) {
    shift = changes.shift_to(machine, job, nice) else return :fixed_starter
    return :lower(shift)
  }

  :lower(changes.renice_to(machine, job, nice) else panic("a steady job's threads are still there"))
}

// Returns the nice values of a job's main threads, leaving out any whose policy ignores it.
pub fn nices(machine: Machine, job: Size) -> List<Nice> {
  machine.main_threads(job).filter(thread => thread.policy is :normal).map(thread => thread.nice)
}

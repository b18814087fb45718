// Searches for a few changes that bring the jobs close to a requested split.
//
// There are too many combinations to try them all. So this grows its best few plans by one change
// at a time, and tunes each plan's settings after every addition.
import ./changes { Change, Lever, is_safe_plan, lasts, only_lowers, target }
import ./fair { Share }
import ./machine { Machine }
import ./model

// Each job's part of the time that the jobs get between them.
pub type Split = List<u32> where it.any(part => part > 0)

const plans_kept = 8

// Many jobs whose frames overlap in ever new ways have thousands of phases. This many are enough to
// choose a plan by. What it's said to give is worked out from them all.
const phases_kept = 128

// The shortest plan wins among those that come within this many percentage points of the best.
const worthwhile_points = 2.0

// Makes the gentler of two settings win when they do about the same.
const points_per_step = 0.01

// Returns each share as a percentage of their total.
pub fn percentages(shares: [Share]) -> List<F64> {
  total = shares.sum()
  shares.map(share => if total == 0 { 0.0 } else { 100.0 * F64(share) / F64(total) })
}

pub fn requested(split: Split) -> List<F64> { percentages(split.map(part => Share(part))) }

// Returns how many percentage points each job is from its part of the split.
pub fn misses(machine: Machine, split: Split) -> List<F64> {
  require split.size == machine.jobs.size

  wanted = requested(split)
  predicted = percentages(model.job_shares(machine))
  List.filled_by(split.size, job => (predicted[job] - wanted[job]).abs())
}

// Returns no changes if the jobs are already about as close as they can get.
pub fn closest(machine: Machine, split: Split, max_changes: Int) -> List<Change> {
  // Nothing is changed twice, since the second change could raise it again.
  claim every later in 0..result.size {
    every earlier in 0..later {
      target(machine, result[earlier]) < target(machine, result[later])
    }
  }

  claim is_safe_plan(machine, result)

  levers = changes.levers(machine)
  sketch = machine.sketch(phases_kept)
  plan = Search { machine: sketch, split, levers }.best_plan(max_changes)
  picks = with_long_frames(plan.picks, levers, max_changes)

  var chosen = List<Change>()
  for at, lever in levers {
    invariant every change in chosen {
      only_lowers(machine, change) and lasts(machine, change) and target(machine, change) < at
    }

    if picks.first_where(pick => pick.lever == at) is some(pick) { chosen.push(lever[pick.step]) }
  }

  chosen
}

// A plan is for later frames. If it has room, it lowers any long frame that's behind them too.
fn with_long_frames(take picks: List<Pick>, levers: [Lever], max_changes: Int) -> List<Pick> {
  for lever, settings in levers {
    if picks.size >= max_changes or picks.any(pick => pick.lever == lever) { continue }
    if settings.first() is some(:level(_)) { picks.push(Pick { lever, step: 0 }) }
  }

  picks
}

type Search { machine: read Machine, split: read Split, levers: [Lever] }

// One setting of one lever.
data Pick { lever: Size, step: Size }

// A lower cost is better. It's smoother than the worst miss, and so a better guide.
data Plan { picks: List<Pick>, cost: F64, worst_miss: F64 }

fn Search.best_plan(self, max_changes: Int) -> Plan {
  var kept: List<Plan> = [@evaluate([])]
  var best_of_each_size = copy kept
  for _ in 0..max_changes {
    if kept[0].worst_miss <= worthwhile_points { break }

    kept = best_distinct(kept.flat_map(plan => @extensions(plan))).map(plan => @tuned(plan))
    if kept.is_empty() { break }
    kept.sort_by(plan => plan.cost)
    best_of_each_size.push(kept[0])
  }

  nearest = best_of_each_size.min_by(plan => plan.worst_miss) else panic("there's the empty plan")
  best_of_each_size.first_where(plan => plan.worst_miss <= nearest.worst_miss + worthwhile_points)
    else panic("the nearest plan qualifies")
}

fn Search.evaluate(self, take picks: List<Pick>) -> Plan {
  changed = changes.applied(@machine, picks.map(pick => @levers[pick.lever][pick.step]))
  var squares = 0.0, worst_miss = 0.0
  for miss in misses(changed, @split) {
    squares += miss * miss
    worst_miss = max(worst_miss, miss)
  }

  cost = squares.sqrt() + points_per_step * F64(picks.sum(pick => pick.step))
  Plan { picks, cost, worst_miss }
}

// Returns the plan with each unused lever added in turn, at its best setting.
fn Search.extensions(self, plan: Plan) -> List<Plan> {
  var plans = List<Plan>()
  for lever, settings in @levers {
    if plan.picks.any(pick => pick.lever == lever) { continue }
    tries = List.filled_by(settings.size, step => @evaluate(plan.picks + [Pick { lever, step }]))
    if tries.min_by(each => each.cost) is some(best) { plans.push(best) }
  }

  plans
}

// Returns the best few plans, with no two that pull the same levers.
fn best_distinct(take plans: List<Plan>) -> List<Plan> {
  plans.sort_by(plan => plan.cost)
  var seen = Set<List<Size>>()
  plans.retain(plan => seen.add(plan.picks.map(pick => pick.lever).sorted()))
  plans.truncate(plans_kept)
  plans
}

// Moves to better settings nearby until there are none.
fn Search.tuned(self, take plan: Plan) -> Plan {
  loop {
    better = @nearby(plan.picks).map(picks => @evaluate(picks)).min_by(each => each.cost) else break
    if better.cost >= plan.cost { break }
    plan = better
  }

  plan
}

// Returns the picks with any one at any setting, and with any two or all of them moved by a step.
// Lowered jobs compete with each other, so moving one alone often can't help.
fn Search.nearby(self, picks: [Pick]) -> List<List<Pick>> {
  var moves = List<List<(Size, Int)>>()
  for first, pick in picks {
    for step in 0..@levers[pick.lever].size { moves.push([(first, step - pick.step)]) }
    for second in 0..first {
      for (a, b) in [(1, 1), (1, -1), (-1, 1), (-1, -1)] { moves.push([(first, a), (second, b)]) }
    }
  }

  for steps in [1, -1] {
    moves.push(List.filled_by(picks.size, at => (Size(at), steps)))
  }

  moves.filter_map(move => @moved(picks, move))
}

// Returns none if a move goes past the end of its lever.
fn Search.moved(self, picks: [Pick], move: [(Size, Int)]) -> List<Pick>? {
  var moved = copy picks
  for (at, steps) in move {
    step = picks[at].step + steps
    if not 0 <= step < @levers[picks[at].lever].size { return none }
    moved[at].step = step
  }

  moved
}

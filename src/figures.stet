// Works out how far the shares that some advice states would be off, if something else came next.
import ./changes { Change }
import ./explain
import ./fair { Share }
import ./machine { Machine, Outlook }
import ./model
import ./verdict { Advice }

// Returns the most that any of them would move.
pub fn drift(machine: Machine, outlook: Outlook, advice: Advice) -> Share {
  stated = figures(machine, advice)
  instead = figures(outlook.machine, advice)
  List.filled_by(stated.size, at => (stated[at] - instead[at]).abs()).max() else 0
}

// Returns what each job gets with no change, and then each share that the advice states, as they
// come out on a machine.
fn figures(machine: Machine, advice: Advice) -> List<Share> {
  var shares = shares_after(machine, [])
  for job, explanation in advice.explanations {
    if explain.stated_share(machine, job, explanation.reason) is some(share) { shares.push(share) }
  }

  match advice.suggestion {
    :remedies(remedies) => for job, remedy in remedies {
      if remedy is some(change) { shares.push(shares_after(machine, [change])[job]) }
    }
    :offers(_, offers) => for job, offered in offers {
      if offered is :lower(change) { shares.push(shares_after(machine, [change])[job]) }
    }
    :plan(_, plan) => shares.append(shares_after(machine, plan))
  }

  shares
}

// A renice gives threads by their positions in the machine that it was made for, so they're found
// again.
fn shares_after(machine: Machine, plan: [Change]) -> List<Share> {
  here = plan.filter_map(change => {
    :renice(job, _, nice) = change else return some(change)
    changes.renice_to(machine, job, nice)
  })

  model.job_shares(changes.applied(machine, here))
}

// Decides whether the model describes this machine well enough to give advice.
import ./changes { Change, concerns, is_safe_plan, lasts, only_lowers }
import ./explain { Explanation }
import ./fair { Share }
import ./figures { drift }
import ./machine { Doubt, Machine, resolution }
import ./model
import ./offer { ChosenNice, Offer, goes_to }
import ./search { Split }

pub type Percent = Int where 0 <= it <= 100, "has to be from 0 to 100"

// Returns the largest gap that's accepted for any one job.
pub fn margin(machine: Machine, percent: Percent) -> Share {
  // It's that percentage of the jobs' combined share, to the millionth, and never under 0.02.
  claim result >= 20_000
  claim (result + 1) * 100 > model.job_shares(machine).sum() * percent
  claim result == 20_000 or result * 100 <= model.job_shares(machine).sum() * percent

  max(model.job_shares(machine).sum() * percent / 100, resolution)
}

// What the user asked to have suggested.
pub type Request = remedies | offers(ChosenNice) | plan(split: Split, max_changes: Int)

// Remedies and offers are alternatives, one for each job. A plan's changes are to be made together.
pub type Suggestion =
  | remedies(List<Change?>)
  | offers(nice: ChosenNice, offers: List<Offer>)
  | plan(split: Split, changes: List<Change>)

pub data Advice { explanations: List<Explanation>, suggestion: Suggestion }

pub type Verdict =
  | agrees(Advice)
  | unsettled(Doubt)  // The measurements agree with the model, but don't show what comes next.
  | disagrees(jobs: List<Size>)

pub fn judge(machine: Machine, margin: Share, request: Request = :remedies) -> Verdict {
  // The measurements agree exactly when every job is within the margin.
  claim (result is not :disagrees(_))
    == every job in 0..machine.jobs.size { gap(machine, job) <= margin }

  // Otherwise, the jobs that aren't are named.
  claim if result is :disagrees(jobs) {
    every job in 0..machine.jobs.size { jobs.has(job) == (gap(machine, job) > margin) }
  }

  // No figure in the advice would move beyond the margin if any outlook came true. Nothing else
  // withholds it where the measurements agree.
  claim if result is :agrees(advice) {
    every outlook in machine.outlooks { drift(machine, outlook, advice) <= margin }
  }

  claim if result is :unsettled(doubt) {
    any outlook in machine.outlooks {
      outlook.doubt == doubt and drift(machine, outlook, advise(machine, request)) > margin
    }
  }

  // Suggestions only ever lower priorities, and a plan changes nothing twice.
  claim if result is :agrees(advice) { is_safe(machine, advice) }

  // The advice is of the kind that was asked for, and leaves out no job.
  claim if result is :agrees(advice) { answers(machine, request, advice) }

  var outliers = List<Size>()
  for job, predicted in model.job_shares(machine) {
    if (machine.jobs[job].measured - predicted).abs() > margin { outliers.push(job) }
  }

  if not outliers.is_empty() { return :disagrees(outliers) }

  advice = advise(machine, request)
  for outlook in machine.outlooks {
    if drift(machine, outlook, advice) > margin { return :unsettled(outlook.doubt) }
  }

  :agrees(advice)
}

fn advise(machine: Machine, request: Request) -> Advice {
  claim is_safe(machine, result)
  claim answers(machine, request, result)

  suggestion: Suggestion = match request {
    :remedies => :remedies(List.filled_by(machine.jobs.size, job => explain.remedy(machine, job)))
    :offers(nice) =>
      :offers(nice, List.filled_by(machine.jobs.size, job => offer.offer(machine, job, nice)))
    :plan(split, max_changes) => :plan(split, search.closest(machine, split, max_changes))
  }

  explanations = List.filled_by(machine.jobs.size, job => explain.explain(machine, job))
  Advice { explanations, suggestion }
}

pub spec fn is_safe(machine: Machine, advice: Advice) -> Bool {
  match advice.suggestion {
    :remedies(remedies) => every job, remedy in remedies {
      if remedy is some(change) {
        only_lowers(machine, change) and lasts(machine, change) and concerns(machine, change, job)
      }
    }
    :offers(nice, offers) => every job, offered in offers {
      if offered is :lower(change) {
        only_lowers(machine, change)
          and lasts(machine, change)
          and concerns(machine, change, job)
          and goes_to(machine, change, job, nice)
      }
    }
    :plan(_, changes) => is_safe_plan(machine, changes)
  }
}

spec fn answers(machine: Machine, request: Request, advice: Advice) -> Bool {
  advice.explanations.size == machine.jobs.size and match advice.suggestion {
    :remedies(remedies) => request is :remedies and remedies.size == machine.jobs.size
    :offers(nice, offers) => request is :offers(asked)
      and nice == asked
      and offers.size == machine.jobs.size
      and every job in 0..machine.jobs.size {
        is_short = offer.later_nices(machine, job).any(each => each < nice)
        if is_short and not machine.works_in_frames(job) { offers[job] is :lower(_) }
      }
    :plan(split, _) => request is :plan(asked, _) and split == asked
  }
}

pub spec fn gap(machine: Machine, job: Int) -> Int {
  predicted = model.job_shares(machine)[job]
  measured = machine.jobs[job].measured
  max(predicted, measured) - min(predicted, measured)
}

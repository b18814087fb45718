// Words the results.
import unicode
import ./advice_report
import ./fair { Share }
import ./machine { Doubt, Group, Job, Machine }
import ./model
import ./verdict { Verdict }
import ./wording { group_name, job_label, nice_range, paragraph, processors }

pub fn render(machine: Machine, duration: Duration, margin: Share, verdict: Verdict) -> Text {
  // The report goes by the verdict: it has the advice, the doubt or the gaps and nothing more.
  claim if verdict is :unsettled(doubt) { result.ends_with(doubt_text(machine, doubt)) }
  claim if verdict is :agrees(advice) { result.ends_with(advice_report.render(machine, advice)) }
  claim if verdict is :disagrees(jobs) {
    result.bytes
      == shares_table(machine, duration).bytes
        + "\n".bytes
        + disagreement(machine, margin, jobs).bytes
  }

  var text = shares_table(machine, duration) + "\n"
  match verdict {
    :agrees(advice) => {
      text.add(agreement(margin))
      text.add(advice_report.render(machine, advice))
    }
    :unsettled(doubt) => {
      text.add(agreement(margin) + "\n")
      text.add(doubt_text(machine, doubt))
    }
    :disagrees(jobs) => text.add(disagreement(machine, margin, jobs))
  }

  text
}

fn agreement(margin: Share) -> Text {
  "The measurements are within the margin of {processors(margin)}.\n"
}

fn doubt_text(machine: Machine, doubt: Doubt) -> Text {
  match doubt {
    :steps(job) => paragraph(
      "No advice, as {job_label(machine.jobs[job])} ran one program at different nice values, and "
        + "the measurement can't show how much of each later frames will have."
    ) + paragraph("Please ask again, with an --over that spans several whole frames.")
    :turnover => paragraph(
      "No advice, as work began during the measurement, or ended, and one start or end can't "
        + "show what comes next."
    )
      + paragraph(
        "Please ask again. If it keeps happening, use an --over that spans several frames."
      )
  }
}

fn disagreement(machine: Machine, margin: Share, jobs: [Size]) -> Text {
  // Each of those jobs has its gap shown.
  claim every position in jobs {
    result.contains(gap_line(machine.jobs[position], model.job_shares(machine)[position]))
  }

  var text = paragraph(
    "No advice, as the measurements differ from the model by more than the margin of "
      + "{processors(margin)}:"
  )
  predicted = model.job_shares(machine)
  for done, position in jobs {
    invariant every earlier in jobs[..done] {
      text.contains(gap_line(machine.jobs[earlier], predicted[earlier]))
    }

    text.add(gap_line(machine.jobs[position], predicted[position]))
  }

  text + "\n" + causes(machine, margin, jobs)
}

fn causes(machine: Machine, margin: Share, jobs: [Size]) -> Text {
  usual =
    "Work may have started, stopped or changed priority meanwhile, or be hidden from this user. "
      + "Linux also can't always spread a few threads evenly over the processors."
  explained = jobs.count(job => is_due_to_missed_work(machine, margin, job))
  if explained == 0 {
    if has_work_begun(machine, margin) {
      return paragraph("Some work began during the measurement, so please ask again.")
    }

    return paragraph("{usual} Try a longer --over, or accept a wider --margin.")
  }

  var text = ""
  for job in machine.jobs {
    if job.missed == 0 { continue }
    text.add(
      paragraph(
        "Of the {processors(job.measured)} that {job_label(job)} got, {processors(job.missed)} went "
          + "to work too brief to follow."
      )
    )
  }

  if machine.other_missed > 0 {
    text.add(
      paragraph(
        "Outside the jobs, {processors(machine.other_missed)} went to work too brief to follow."
      )
    )
  }

  text.add(paragraph("The model may miss threads and processes that live under half a second."))
  if explained < jobs.size {
    text.add(paragraph("That isn't enough for every gap. {usual}"))
  }

  text
}

// A lasting thread is modeled by its average, so one that wakes partway through can leave a gap.
fn has_work_begun(machine: Machine, margin: Share) -> Bool {
  outlook = machine.outlooks.first_where(each => each.doubt == :turnover) else return false
  any job in 0..machine.jobs.size { outlook.machine.want_of(job) - machine.want_of(job) > margin }
}

// A job's own missed work gives it more than was predicted, and anyone's may leave it less.
fn is_due_to_missed_work(machine: Machine, margin: Share, job: Size) -> Bool {
  gap = machine.jobs[job].measured - model.job_shares(machine)[job]
  missed = if gap > 0 {
    machine.jobs[job].missed
  } else {
    machine.jobs.sum(each => each.missed) + machine.other_missed
  }

  missed >= gap.abs() - margin
}

fn gap_line(job: Job, predicted: Share) -> Text {
  gap = job.measured - predicted
  direction = if gap < 0 { "less" } else { "more" }
  "  {job_label(job)} got {processors(gap.abs())} {direction} than predicted.\n"
}

fn shares_table(machine: Machine, duration: Duration) -> Text {
  var rows: List<List<Text>> = [
    ["Job", "Competes in", "Busy threads", "Nice", "Predicted", "Measured", "Gap"],
  ]
  for position, predicted in model.job_shares(machine) {
    job = machine.jobs[position]
    rows.push([
      job_label(job),
      group_labels(machine, position),
      busy_count(machine, position),
      nice_range(machine.main_threads(position).map(thread => thread.nice)),
      processors(predicted),
      processors(job.measured),
      signed_processors(job.measured - predicted),
    ])
  }

  rows.push(["other work", "", "", "", processors(model.other_share(machine))])

  var text = "Measured for {duration}, with {processors(machine.capacity())} processors available. "
  text.add("Shares are in processors.\n\n")
  text.add(unicode.format_table(rows, [:left, :left, :right, :right, :right, :right, :right]))
  text
}

fn busy_count(machine: Machine, job: Size) -> Text {
  places = if machine.works_in_frames(job) { 1 } else { 0 }
  machine.average_count(machine.busy_threads(job)).to_fixed(places)
}

fn group_labels(machine: Machine, job: Size) -> Text {
  match machine.innermost_groups(job) {
    [] => "no group"
    [only] => group_label(machine.groups[only])
    several => "{several.size} groups"
  }
}

fn group_label(group: Group) -> Text {
  setting = match group.priority {
    :session_nice(nice) => "nice {nice}"
    :cpu_weight(weight) => "weight {weight}"
    :cpu_shares(shares) => "shares {shares}"
  }

  "{group_name(group)} ({setting})"
}

fn signed_processors(gap: Int) -> Text {
  size = processors(gap.abs())
  if size == "0.00" { size } else if gap < 0 { "-{size}" } else { "+{size}" }
}

// Words the explanations and the suggestions.
import unicode
import ./changes { Change }
import ./commands
import ./explain { Explanation, Obstacle, Reason }
import ./machine { Machine, noticeable }
import ./model
import ./offer { ChosenNice, Offer }
import ./priority { GroupPriority }
import ./search { Split }
import ./verdict { Advice }
import ./wording { group_name, job_label, nice_range, paragraph, process_label, processors }

const indent = "  "

// Near an even split, one step of nice moves a job by over 5 percentage points.
const close_points = 4.0

pub fn render(machine: Machine, advice: Advice) -> Text {
  var text = ""
  for job, explanation in advice.explanations {
    text.add("\n{job_label(machine.jobs[job])}\n")
    if machine.works_in_frames(job) { text.add(paragraph(frames_text(machine, job), indent)) }
    text.add(paragraph(explanation_text(machine, job, explanation), indent))
    if advice.suggestion is :remedies(remedies) and remedies[job] is some(change) {
      text.add(remedy_text(machine, job, change))
    }

    if advice.suggestion is :offers(nice, offers) {
      text.add(offer_text(machine, job, nice, offers[job], explanation.reason))
    }

    text.add(long_frame_warnings(machine, job))

    // A plan may still find a use for a change that does little by itself.
    is_planned =
      advice.suggestion is :plan(_, plan) and plan.any(change => affects(machine, change, job))
    if explanation.obstacle is some(obstacle) and not is_planned {
      is_offered = advice.suggestion is :offers(_, offers) and offers[job] is :lower(_)
      text.add(paragraph(obstacle_text(obstacle, is_offered), indent))
    }
  }

  if advice.suggestion is :plan(split, plan) { text.add("\n" + plan_text(machine, split, plan)) }

  text
}

fn affects(machine: Machine, change: Change, job: Size) -> Bool {
  match change {
    :renice(reniced, _, _) | :shift(reniced, _) | :level(reniced) => reniced == job
    :regroup(group, _) => machine.busy_threads(job).any(thread => thread.groups.has(group))
  }
}

fn obstacle_text(obstacle: Obstacle, is_offered: Bool) -> Text {
  // A renice that's offered does last, even where it does nothing.
  passing = "of its own, so no {if is_offered { "change to that" } else { "change" }} would last."
  useless = "No lasting change would lower it, because"
  match obstacle {
    :own_sessions => "Each frame starts a session {passing}"
    :own_control_groups => "Each frame seems to get a control group {passing}"
    :fixed_starter => "{useless} its starter can't be reniced far enough."
    :no_effect => "{useless} it would get about as much at the lowest priorities."
  }
}

// A job may be partway through a long frame, which was reniced or which a script started by `nice`.
fn long_frame_warnings(machine: Machine, job: Size) -> Text {
  // If short frames were seen to start at a long one's nice value, so will the next.
  busy = machine.busy_threads(job)
  confirmed = busy.filter(thread => thread.is_frame()).map(thread => thread.later_nice())
  doubtful = busy.filter(thread => thread.is_frame() or not confirmed.has(thread.later_nice()))

  var text = ""
  for parent in Set.of(doubtful.filter_map(thread => thread.lowered_from)) {
    label = process_label(parent.process, parent.name)
    text.add(
      paragraph(
        "Warning: its busy threads were started by {label}, which is at nice {parent.nice}. "
          + "A later frame would start from that value, plus whatever the script adds, so "
          + "these figures only hold for the current frame.",
        indent,
      )
    )
  }

  text
}

fn frames_text(machine: Machine, job: Size) -> Text {
  labels = machine.starters(job).map(starter => process_label(starter.process, starter.name))
  subject = if labels.size == 1 { "starter is" } else { "starters are" }
  text = "It works frame by frame. Its {subject} {labels.join(" and ")}."
  if not machine.has_frame_behind(job) { return text }

  "{text} An earlier renice missed part of it, which seems to be a long frame. Every job's "
    + "suggestions are for later frames, which will have that renice."
}

fn explanation_text(machine: Machine, job: Size, explanation: Explanation) -> Text {
  nice = explanation.nice
  nothing = if nice > 0 { "Nice {nice} did nothing" } else { "Nice would do nothing" }
  match explanation.reason {
    :sleeping => "{nothing}, because the job is hardly using a processor."
    :short_lived =>
      "There's no telling what nice does for this job, because its time went to threads or "
        + "children that ended during the measurement."
    :ignores_nice(policy) => {
      name = if policy is :idle { "the idle" } else { "a real-time" }
      "{nothing}, because the job runs under {name} scheduling policy, which ignores it."
    }
    :missed_threads(count, figure) => {
      missed = count.with_noun("busy thread", "busy threads")
      "Nice {nice} missed {missed}. Each thread has its own nice value, and renice changes only "
        + "those that it's given. With all of them at {nice}, the job would get "
        + "{processors(figure.share)}."
    }
    :matched => "{nothing}, because the threads that it's ranked against are at nice {nice} too."
    :worked(figure) =>
      "Nice {nice} is working. At nice 0 the job would get {processors(figure.share)}."
        + thread_count_note(machine, job)
    :starved => "{nothing}, because the job gets almost no time in any case."
    :no_rival => "{nothing}, because nothing else is waiting for the time that this job gets."
    :needs_more(figure) => {
      verdict = if nice > 0 {
        "Nice {nice} is too small a step to matter"
      } else {
        "Nice would work"
      }

      "{verdict}. At nice 19 the job would get {processors(figure.share)}."
        + thread_count_note(machine, job)
    }
    :alone_in_group => {
      names = machine.innermost_groups(job).map(group => group_name(machine.groups[group]))
      "{nothing}. Linux divides time among groups first, and nice only ranks the threads within "
        + "{names.join(" and ")}, where nothing else is waiting for time."
    }
    :outweighs => "{nothing}, because even at nice 19 the job outweighs what's waiting beside it."
  }
}

fn thread_count_note(machine: Machine, job: Size) -> Text {
  own = machine.whole_count(machine.busy_threads(job))
  others = machine.whole_count(explain.neighbors(machine, job))
  if not 0 < others < own { return "" }
  " Each busy thread counts, and it has {own} against {others}."
}

fn remedy_text(machine: Machine, job: Size, change: Change) -> Text {
  share = model.job_shares(changes.applied(machine, [change]))[job]
  paragraph("This would bring it down to {processors(share)}:", indent)
    + command_lines(machine, change, [job])
    + current_frame_lines(machine, [change])
}

fn offer_text(
  machine: Machine,
  job: Size,
  nice: ChosenNice,
  offered: Offer,
  reason: Reason,
) -> Text {
  refusal: Text = match offered {
    :lower(change) => return renice_text(machine, job, nice, change, reason)
    :there_already => "It's at nice {nice} already."
    :beyond_already => "It's at nice {nice_range(offer.later_nices(machine, job))}. There's no "
      + "command for nice {nice}, because that would raise a priority."
    :ignores_nice => "There's no command for nice {nice}, because its scheduling policy ignores it."
    :fixed_starter =>
      "There's no command for nice {nice}, because its starter can't be reniced far enough."
  }

  paragraph(refusal, indent)
}

fn renice_text(
  machine: Machine,
  job: Size,
  nice: ChosenNice,
  change: Change,
  reason: Reason,
) -> Text {
  after = changes.applied(machine, [change])
  nices = offer.nices(after, job)
  var text = ""
  if nices.any(each => each > nice) {
    why = if change is :renice(_, _, _) {
      "no thread is raised"
    } else {
      "its threads move together"
    }

    text.add(paragraph("It would be at nice {nice_range(nices)}, because {why}.", indent))
  }

  // The model has nothing to say of work that it couldn't follow.
  heading = if reason is :short_lived {
    "There's no telling what it would get at nice {nice}, but this sets it:"
  } else {
    "At nice {nice} it would get {processors(model.job_shares(after)[job])}:"
  }

  text
    + paragraph(heading, indent)
    + command_lines(machine, change, [job])
    + current_frame_lines(machine, [change])
}

fn plan_text(machine: Machine, split: Split, plan: [Change]) -> Text {
  after = changes.applied(machine, plan)
  misses = search.misses(after, split)
  is_close = misses.all(miss => miss <= close_points)
  var text = paragraph(plan_heading(is_close, is_empty: plan.is_empty()))

  all_jobs = List.filled_by(machine.jobs.size, job => Size(job))
  for at, change in plan {
    // Linux refuses a user's change to a session if any was changed in the last tenth of a second.
    if is_session_change(change) and plan[..at].any(is_session_change) {
      text.add("{indent}{indent}sleep 0.2\n")
    }

    text.add(command_lines(machine, change, all_jobs))
  }

  text.add(current_frame_lines(machine, plan))
  text.add("\n" + split_table(machine, after, split))
  for job in all_jobs {
    if misses[job] > close_points { text.add(ceiling_note(after, split, job)) }
  }

  text
}

table plan_heading(is_close: Bool, is_empty: Bool) -> Str {
  true  | true  => "The jobs are already close to the requested split."
  true  | false => "To come close to the requested split, run:"
  false | true  => "Found no way to come nearer to the requested split by lowering priorities."
  false | false => "This falls short of the requested split, but is the nearest that was found:"
}

fn is_session_change(change: Change) -> Bool { change is :regroup(_, :session_nice(_)) }

fn split_table(before: Machine, after: Machine, split: Split) -> Text {
  requested = search.requested(split)
  now = search.percentages(model.job_shares(before))
  shares = model.job_shares(after)
  var rows: List<List<Text>> = [["Job", "Now", "Requested", "Expected", "Processors"]]
  for job, expected in search.percentages(shares) {
    percentages = [now[job], requested[job], expected].map(value => "{value.to_fixed(0)}%")
    rows.push([job_label(before.jobs[job])] + percentages + [processors(shares[job])])
  }

  rows.push(["other work", "", "", "", processors(model.other_share(after))])
  unicode.format_table(rows, [:left, :right, :right, :right, :right])
}

// Says so if a job is short of its part because it has all that it can use.
fn ceiling_note(after: Machine, split: Split, job: Size) -> Text {
  shares = model.job_shares(after)
  want = after.want_of(job)
  is_short = search.percentages(shares)[job] < search.requested(split)[job]
  if not is_short or want - shares[job] > noticeable or after.has_unseen_work(job) { return "" }

  "\n" + paragraph(
    "{job_label(after.jobs[job])} has too few busy threads to use more than {processors(want)}."
  )
}

// Returns a change's lasting commands, after comments on what else there is to know before running
// them. `intended` are the jobs that the reader expects it to affect.
fn command_lines(machine: Machine, change: Change, intended: [Size]) -> Text {
  var lines: List<Text> = match change {
    :regroup(group, lowered) => group_comments(machine, group, lowered, intended)
    :shift(job, _) => [
      "# Lowers what starts the frames of {job_label(machine.jobs[job])}, and so its later frames.",
    ]
    :renice(_, _, _) | :level(_) => []
  }

  for command in commands.lasting(machine, change) { lines.push(commands.text(machine, command)) }
  indented(lines)
}

fn group_comments(
  machine: Machine,
  group: Size,
  lowered: GroupPriority,
  intended: [Size],
) -> List<Text> {
  name = group_name(machine.groups[group])
  bystanders = machine.whole_count(machine.threads.filter(thread => {
    is_intended = thread.job is some(job) and intended.has(job)
    thread.is_busy() and thread.groups.has(group) and not is_intended
  }))

  var lines: List<Text> = ["# Lowers all of {name}, including what starts there later."]
  if bystanders > 0 {
    lines.push(
      "# That includes {bystanders.with_noun("busy thread", "busy threads")} of other work."
    )
  }

  if lowered is not :session_nice(_) { lines.push("# It may need root.") }
  lines
}

// These come after all other commands, so that a shell which stops at an error has run those.
fn current_frame_lines(machine: Machine, plan: [Change]) -> Text {
  var lines = List<Text>()
  for change in plan {
    for command in commands.for_current_frame(machine, change) {
      lines.push(commands.text(machine, command))
    }
  }

  if lines.is_empty() { return "" }

  indented([
    "# Lowers the current frame too. If that has ended, renice may complain of a",
    "# missing thread, which does no harm.",
  ]) + indented(lines)
}

fn indented(lines: [Text]) -> Text { lines.map(line => "{indent}{indent}{line}\n").join("") }

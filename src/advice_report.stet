// Words the explanations and the suggestions.
import printf
import ./changes { Change }
import ./explain { Explanation }
import ./machine { Machine }
import ./model
import ./verdict { Advice }
import ./wording { group_name, job_label, paragraph, processors }

const indent = "  "

pub fn render(machine: Machine, advice: Advice) -> Text {
  var text = ""
  for job, explanation in advice.explanations {
    text.add("\n{job_label(machine.jobs[job])}\n")
    text.add(paragraph(explanation_text(machine, job, explanation), indent))
    if advice.remedies[job] is some(change) { text.add(remedy_text(machine, job, change)) }
  }

  text
}

fn explanation_text(machine: Machine, job: Size, explanation: Explanation) -> Text {
  nice = explanation.nice
  nothing = if nice > 0 { "Nice {nice} did nothing" } else { "Nice would do nothing" }
  match explanation.reason {
    :sleeping => "{nothing}, because the job is hardly using a processor."
    :ignores_nice(policy) => {
      name = if policy is :idle { "the idle" } else { "a real-time" }
      "{nothing}, because the job runs under {name} scheduling policy, which ignores it."
    }
    :missed_threads(count, share) => "Nice {nice} missed {count.with_noun("busy thread", "busy threads")}. Each thread has its own "
      + "nice value, and renice changes only those that it's given. With all of them at {nice}, "
      + "the job would get {processors(share)}."
    :matched => "{nothing}, because the threads that it's ranked against are at nice {nice} too."
    :worked(share) => "Nice {nice} is working. At nice 0 the job would get {processors(share)}."
      + thread_count_note(machine, job)
    :no_rival => "{nothing}, because nothing else is waiting for the time that this job gets."
    :needs_more(share) => {
      verdict = if nice > 0 {
        "Nice {nice} is too small a step to matter"
      } else {
        "Nice would work"
      }

      "{verdict}. At nice 19 the job would get {processors(share)}."
        + thread_count_note(machine, job)
    }
    :alone_in_group => {
      names = machine.innermost_groups(job).map(group => group_name(machine.groups[group]))
      "{nothing}. Linux divides time among groups first, and nice only ranks the threads within "
        + "{names.join(" and ")}, where nothing else is waiting for time."
    }
    :outweighs => "{nothing}, because even at nice 19 the job outweighs what's waiting beside it."
  }
}

fn thread_count_note(machine: Machine, job: Size) -> Text {
  own = machine.busy_threads(job).size
  others = explain.neighbors(machine, job).size
  if not 0 < others < own { return "" }
  " Each busy thread counts, and it has {own} against {others}."
}

fn remedy_text(machine: Machine, job: Size, change: Change) -> Text {
  share = model.job_shares(changes.applied(machine, [change]))[job]
  paragraph("This would bring it down to {processors(share)}:", indent)
    + command_lines(machine, change, [job])
}

// Returns a change's command, after comments on what else there is to know before running it.
// `intended` are the jobs that the reader expects it to affect.
fn command_lines(machine: Machine, change: Change, intended: [Size]) -> Text {
  var lines = List<Text>()
  if change is :regroup(position, lowered) {
    name = group_name(machine.groups[position])
    bystanders = machine.threads.count(thread => {
      is_intended = thread.job is some(job) and intended.has(job)
      thread.is_busy() and thread.groups.has(position) and not is_intended
    })

    lines.push("# Lowers all of {name}, including what starts there later.")
    if bystanders > 0 {
      lines.push(
        "# That includes {bystanders.with_noun("busy thread", "busy threads")} of other work."
      )
    }

    if lowered is not :session_nice(_) { lines.push("# It may need root.") }
  }

  lines.push(printf.replace_control_chars(changes.command(machine, change)))
  lines.map(line => "{indent}{indent}{line}\n").join("")
}

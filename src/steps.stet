// Finds a program that a job runs at one nice value and then at another.
//
// Later frames are taken to have the measured mix of such steps, which depends on where the
// measurement happened to begin and end.
import ./frames { Visit }
import ./lives { in_millis }
import ./priority { Nice }
import ./procfs { nanos_per_tick }
import ./timeline { Millis, Span }

// Threads that were there together, and their nice values in later frames.
data Step { from: Millis, last_seen: Millis, nices: Set<Nice> }

// Takes the visits of one job, and returns parts of the measurement whose mix may be the true one.
pub fn other_mixes(visits: [Visit], whole: Span) -> List<Span> {
  var windows = List<Span>()
  working = visits.filter(visit => visit.is_busy and not visit.life.is_brief())
  for _, runs in working.group_by(visit => (visit.starter, copy visit.life.latest.stat.name)) {
    windows.append(windows_of(steps_of(runs), whole))
  }

  windows.filter(window => window.length() > 0)
}

// Takes the visits of one program. Each step that's returned differs from the one before.
fn steps_of(runs: [Visit]) -> List<Step> {
  var steps = List<Step>()
  for Visit { life, frame, .. } in runs.sorted_by(visit => visit.life.born) {
    nice = frame?.nice() else panic("a job's visit has a frame")

    // A start is only known to a tick.
    if edit steps.last() is some(step) and step.last_seen > life.born + in_millis(nanos_per_tick) {
      step.last_seen = max(step.last_seen, life.last_seen())
      step.nices.add(nice)
    } else {
      steps.push(Step { from: life.born, last_seen: life.last_seen(), nices: Set.of([nice]) })
    }
  }

  steps.dedup_by(step => step.nices.keys().sorted())
  steps
}

fn windows_of(steps: [Step], whole: Span) -> List<Span> {
  if steps.size < 2 { return [] }

  // Whole rounds of the steps have the true mix.
  starts = steps.map(step => step.from.clamp(whole.from, whole.to))
  for at in reverse 3..steps.size {
    if steps[at - 1].nices == steps[0].nices and steps[at].nices == steps[1].nices {
      return [Span { from: starts[1], to: starts[at] }]
    }
  }

  // Without one, the first step or the last may be most of the work, or hardly any of it.
  Set.of([starts[1], starts[starts.size - 1]]).keys().flat_map(cut => {
    [Span { from: whole.from, to: cut }, Span { from: cut, to: whole.to }]
  })
}

// Finds the work whose busy threads came and went during the measurement.
import ./fair { Share }
import ./lives { Life, Stretch, average, in_millis, is_busy }
import ./machine { Frame, Starter, noticeable }
import ./sample { Sample }
import ./timeline { Millis, Span }

// A thread that started or ended during the measurement.
pub data Visit {
  life: Life,
  job: Size?,
  starter: Int?,  // the nearest process that was there throughout, unless that's hidden
  stretches: List<Stretch>,
  is_busy: Bool,  // on average, while it was there
}

// Other work gets no advice, so nothing more needs to be known of it.
pub fn Visit.frame(self, starters: Map<Int, Frozen<Starter>>) -> Frame? {
  if @job is none { return none }
  Frame { starter: starters[try @starter] }
}

pub fn visits(
  lives: [Life],
  before: Sample,
  after: Sample,
  roots: [Int],
  whole: Span,
) -> List<Visit> {
  lasting = sample.lasting_processes(before, after)
  passing = lives.filter(life => life.is_new or life.ending is not none)
  var starts = Map<Int?, List<Millis>>()
  for life in passing.sorted_by(life => life.born) {
    starts.get_or_insert(starter_of(life, lasting), []).push(life.born)
  }

  passing.map(life => {
    starter = starter_of(life, lasting)
    job = if life.ending is none {
      after.job_of(life.latest.process, roots)
    } else {
      life.ancestors.filter_map(ancestor => roots.find(ancestor.process)).first()
    }

    end = if life.ending is none {
      max(whole.to, life.last_seen())
    } else {
      life.likely_end(starts[starter])
    }

    span = Span { from: life.born, to: end }.within(whole)
    stretches = life.stretches_until(end)
    usage = average(stretches, span)

    // A wrapper or a `sleep` is only ever busy for the moment that it takes to start.
    modeled: List<Stretch> = if is_busy(usage) { stretches } else { [Stretch { span, usage }] }

    // If a job's thread had lost its ancestors when it was found, the job's own process stands in.
    is_outside = starter.map(process => after.job_of(process, roots) != job) else true
    nearest = if job is some(position) and is_outside { some(roots[position]) } else { starter }
    Visit { life, job, starter: nearest, stretches: modeled, is_busy: is_busy(usage) }
  })
}

fn starter_of(life: Life, lasting: Set<Int>) -> Int? {
  life.ancestors.first_where(ancestor => lasting.has(ancestor.process))?.process
}

// Takes the visits of one job, or of the other work, and says whether they amount to something
// busy. As in a steady job, threads that each do little only count if no thread is busy.
pub fn are_frames(visits: [Visit], has_steady_work: Bool, whole: Span) -> Bool {
  has_busy_thread =
    has_steady_work or visits.any(visit => visit.is_busy and not visit.life.is_brief())
  counted = visits.filter(visit => visit.is_busy or not has_busy_thread)
  counted.sum(visit => certain_want(visit, whole)) >= noticeable
}

// A thread that has only just started may be waiting to do a moment's work.
fn certain_want(visit: Visit, whole: Span) -> Share {
  usage = average(visit.stretches, whole)
  if visit.life.is_brief() { usage.used } else { usage.want }
}

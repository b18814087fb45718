// Finds the work whose busy threads came and went during the measurement.
import ./additions
import ./fair { Share, one_processor }
import ./lives { Life, Stretch, average, in_millis, is_busy }
import ./machine { Frame, Starter, noticeable }
import ./priority { Nice }
import ./sample { Sample }
import ./timeline { Millis, Span }

// A thread that started or ended during the measurement.
pub data Visit {
  life: Life,
  job: Size?,
  starter: Int?,  // the nearest process that was there throughout, unless that's hidden
  stretches: List<Stretch>,
  is_busy: Bool,         // on average, while it was there
  frame: Frame? = none,  // set by `describe`
}

pub fn visits(
  lives: [Life],
  before: Sample,
  after: Sample,
  roots: [Int],
  whole: Span,
) -> List<Visit> {
  lasting = sample.lasting_processes(before, after)
  passing = lives.filter(life => life.is_new or life.ending is not none)
  var starts = Map<Int?, List<Millis>>()
  for life in passing.sorted_by(life => life.born) {
    starts.get_or_insert(starter_of(life, lasting), []).push(life.born)
  }

  passing.map(life => {
    starter = starter_of(life, lasting)
    job = if life.ending is none {
      after.job_of(life.latest.process, roots)
    } else {
      life.ancestors.filter_map(ancestor => roots.find(ancestor.process)).first()
    }

    end = if life.ending is none {
      max(whole.to, life.last_seen())
    } else {
      life.likely_end(starts[starter])
    }

    span = Span { from: life.born, to: end }.within(whole)
    var stretches = life.stretches_until(end)
    if is_trifling(life, stretches) { stretches.clear() }
    usage = average(stretches, span)

    // A wrapper is only ever busy for the moment that it takes to start.
    modeled: List<Stretch> = if is_busy(usage) { stretches } else { [Stretch { span, usage }] }

    // If a job's thread had lost its ancestors when it was found, the job's own process stands in.
    is_outside = starter.map(process => after.job_of(process, roots) != job) else true
    nearest = if job is some(position) and is_outside { some(roots[position]) } else { starter }
    Visit { life, job, starter: nearest, stretches: modeled, is_busy: is_busy(usage) }
  })
}

// Says whether a process did no more than start up, as `sleep 0.1` does, or a frame that's about to
// call `nice` or `setsid`. It would otherwise look like a busy thread with settings of its own.
fn is_trifling(life: Life, stretches: [Stretch]) -> Bool {
  if life.id != life.latest.process or in_millis(life.latest.times.ran) >= start_up { return false }

  // One that has run so little because it's starved is runnable for most of the time.
  wanted = stretches.sum(stretch => stretch.usage.want * stretch.span.length())
  life.is_brief() or wanted < stretches.sum(stretch => stretch.span.length()) * one_processor / 2
}

// This is a hundredth of half a second, so a busy thread that has to be followed uses more.
const start_up: Millis = 5

fn starter_of(life: Life, lasting: Set<Int>) -> Int? {
  life.ancestors.first_where(ancestor => lasting.has(ancestor.process))?.process
}

// Takes the visits of one job, or of the other work, and says whether they amount to something
// busy. As in a steady job, threads that each do little only count if no thread is busy.
pub fn are_frames(visits: [Visit], has_steady_work: Bool, whole: Span) -> Bool {
  has_busy_thread =
    has_steady_work or visits.any(visit => visit.is_busy and not visit.life.is_brief())
  counted = visits.filter(visit => visit.is_busy or not has_busy_thread)
  counted.sum(visit => certain_want(visit, whole)) >= noticeable
}

// A thread that has only just started may be waiting to do a moment's work.
fn certain_want(visit: Visit, whole: Span) -> Share {
  usage = average(visit.stretches, whole)
  if visit.life.is_brief() { usage.used } else { usage.want }
}

// Takes the visits of one job, and works out how each will be started in later frames.
pub fn describe(take own: List<Visit>, live: Map<Int, Life>, after: Sample) -> List<Visit> {
  var described = List<Visit>()
  for process, started in own.group_by(visit => visit.starter else panic("a job's visit has one")) {
    stat = after.processes[process].stat

    // Any of a starter's threads may be the one that starts frames, so the least nice is the base.
    least = least_lasting_nice(process, live)
    base = least else stat.nice
    starter = Frozen.of(Starter { process, name: stat.name, can_be_reniced: least is not none })
    added = additions.guess(started, base, stat.nice)
    for at, visit in started {
      described.push(Visit { ..visit, frame: Frame { starter, base, added: added[at] } })
    }
  }

  described
}

// Returns none if every thread that the process had throughout ignores nice.
fn least_lasting_nice(process: Int, live: Map<Int, Life>) -> Nice? {
  nices = live.filter_map((_, life) => {
    is_lasting = life.latest.process == process and not life.is_new
    if is_lasting and life.latest.stat.policy is :normal {
      some(life.latest.stat.nice)
    } else {
      none
    }
  })

  nices.min()
}

// Identifies the frame that a thread belongs to, by the process that its starter started. A
// starter's own threads are told apart by their IDs.
pub fn Visit.frame_id(self) -> Int {
  ancestors = @life.ancestors
  match ancestors.find_where(ancestor => ancestor.process == @starter) {
    some(at) if at > 0 => ancestors[at - 1].process
    else => @life.id
  }
}

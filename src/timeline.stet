// Turns threads that were there for part of the measurement into the model's phases.
//
// The model is run for each phase of each change that's tried. So threads that are alike become one
// entry with a count, and times with the same counts become one phase.
import ./lives { Stretch }
import ./machine { PhaseLength, Phases, Thread, noticeable }

// A time since the machine started, or a length of time.
pub type Millis = Size

pub data Span { from: Millis, to: Millis } where from <= to

pub fn Span.length(self) -> Millis { @to - @from }

// Returns the part that's inside `whole`, which may have no length.
pub fn Span.within(self, whole: Span) -> Span {
  Span { from: @from.clamp(whole.from, whole.to), to: @to.clamp(whole.from, whole.to) }
}

// Returns where its part inside `window` would be if the window were stretched to fill `whole`.
pub fn Span.magnified(self, window: Span, whole: Span) -> Span? {
  inside = @within(window)
  if inside.length() == 0 { return none }

  Span {
    from: whole.from + (inside.from - window.from) * whole.length() / window.length(),
    to: whole.from + (inside.to - window.from) * whole.length() / window.length(),
  }
}

// A single thread, and a part of the measurement in which the model gives it one want.
pub data Stint {
  thread: Thread,
  span: Span,
  source: Int? = none,  // the nearest process that was there throughout, its own or an ancestor
  pattern: Pattern = :even,
}

// How a stint's want was really spread over its span. Only turnover.stet needs to know.
pub type Pattern =
  | even
  // The want is the average of these stretches, which may miss a pause that's as long as `blur`.
  | averaged(stretches: List<Stretch>, blur: Millis)

pub data Timeline { threads: List<Thread>, phases: Phases }

pub fn Timeline.new(stints: [Stint], whole: Span) -> Timeline {
  if stints.all(stint => stint.span == whole) {
    return Timeline { threads: stints.map(stint => copy stint.thread), phases: [1] }
  }

  var by_kind = Map<Thread, List<Stint>>()
  for stint in stints { by_kind.get_or_insert(kind(stint.thread), []).push(stint) }

  cohorts = by_kind.values()
  lengths = phase_lengths(cohorts, whole)
  mixes = lengths.keys()
  threads = List.filled_by(cohorts.size, at => merged(cohorts[at], mixes.map(counts => counts[at])))
  Timeline { threads, phases: lengths.values().map(length => PhaseLength(length)) }
}

// Threads are alike if only their IDs differ, and their wants by less than a quarter. A busy thread
// is never like one that isn't.
fn kind(thread: Thread) -> Thread {
  var want = 0
  if thread.is_busy() {
    want = noticeable
    while want * 5 / 4 <= thread.want { want = want * 5 / 4 }
  } else if thread.want > 0 {
    want = 1
  }

  Thread { ..thread, ids: Frozen.of([]), want }
}

// Returns how long each list of counts lasted. A list has a count for each cohort.
fn phase_lengths(cohorts: [List<Stint>], whole: Span) -> Map<List<Size>, Int> {
  var events = List<(Millis, Size, Int)>()
  for cohort, stints in cohorts {
    for Stint { span, .. } in stints {
      events.push((span.from, cohort, 1))
      events.push((span.to, cohort, -1))
    }
  }

  events.sort_by_int(event => event.0)
  var lengths = Map<List<Size>, Int>(), counts = List.filled(cohorts.size, Size(0))
  var since = whole.from
  for (time, cohort, change) in events {
    if time > since { lengths.get_or_insert(counts, 0) += time - since }
    counts[cohort] += change
    since = time
  }

  if whole.to > since { lengths.get_or_insert(counts, 0) += whole.to - since }
  lengths
}

// Between them, the threads want just what they did apart.
fn merged(stints: [Stint], take counts: List<Size>) -> Thread {
  var time = 0, wanted = 0
  for Stint { thread, span, .. } in stints {
    time += span.length()
    wanted += thread.want * span.length()
  }

  Thread {
    ..stints[0].thread,
    ids: Frozen.of(stints.flat_map(stint => copy stint.thread.ids[..])),
    counts: Frozen.of(counts),
    want: if time == 0 { 0 } else { wanted / time },
  }
}

// Moves the threads of groups that followed one another into the first of them, so that frames with
// a session each are still alike. Groups can stand in for each other if they have the same kind,
// and one that has none is left alone.
pub fn reuse_groups(edit stints: [Stint], kinds: [Int?]) {
  var spans = Map<Size, Span>()
  for Stint { thread, span, .. } in stints {
    some(group) = thread.groups.last() else continue
    if kinds[group] is none { continue }
    edit known = spans.get_or_insert(group, span)
    known = Span { from: min(known.from, span.from), to: max(known.to, span.to) }
  }

  var used_until = Map<Size, Millis>(), stand_ins = Map<Size, Size>()
  for group in spans.keys().sorted_by(group => spans[group].from) {
    stand_in = used_until.keys().first_where(other => {
      kinds[other] == kinds[group] and used_until[other] <= spans[group].from
    }) else group

    used_until[stand_in] = spans[group].to
    stand_ins[group] = stand_in
  }

  for edit stint in stints {
    for edit group in stint.thread.groups { group = stand_ins.get(group) else group }
  }
}

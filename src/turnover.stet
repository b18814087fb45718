// Finds work that began or ended during the measurement with no sign of repeating, and says how the
// measurement would have gone if that work had been all along as it was at the end.
import ./fair { one_processor }
import ./machine { Thread, ThreadShare, noticeable }
import ./priority { Nice, Policy }
import ./timeline { Millis, Span, Stint }

// A frame that has only just started isn't followed, and one thread may overlap the next, so less
// time than this shows nothing.
const moment: Millis = 150

// A part of the stint at this position, in which it was busy.
data Piece { stint: Size, span: Span, want: ThreadShare }

// Threads carry on each other's work if they have all of this in common.
data Kind { job: Size?, source: Int?, nice: Nice, policy: Policy, affinity: Frozen<List<Int>> }

fn kind(stint: Stint) -> Kind {
  thread = stint.thread
  Kind {
    job: thread.job,
    source: if thread.job is none { stint.source } else { none },
    nice: thread.later_nice(),
    policy: thread.policy,
    affinity: thread.affinity,
  }
}

// Returns none if nothing began or ended.
pub fn settled(stints: [Stint], whole: Span) -> List<Stint>? {
  var before = List<Piece>(), after = List<Piece>()
  for _, alike in pieces(stints, whole).group_by(piece => kind(stints[piece.stint])) {
    // Light work, such as a script's polling, mustn't hide a pause in the heavy work beside it.
    least = typical_want(alike) / 4
    light = alike.filter(piece => piece.want < least)
    before.extend(light)
    after.extend(light)
    for lane in lanes(alike.filter(piece => piece.want >= least)) {
      blur = lane.map(piece => blur_of(stints[piece.stint])).max() else 0
      before.extend(lane)
      after.append(match changed_at(lane.map(piece => piece.span), whole, blur) {
        none => lane
        some(from) => lane.filter_map(piece => {
          Piece { ..piece, span: try piece.span.magnified(Span { from, to: whole.to }, whole) }
        })
      })
    }
  }

  if after == before { none } else { rebuilt(stints, before, after, whole) }
}

fn blur_of(stint: Stint) -> Millis {
  match stint.pattern {
    :even => 0
    :averaged(_, blur) => blur
  }
}

fn pieces(stints: [Stint], whole: Span) -> List<Piece> {
  var found = List<Piece>()
  for at, stint in stints {
    match stint.pattern {
      :even => found.push(Piece { stint: at, span: stint.span, want: stint.thread.want })
      :averaged(stretches, _) => for stretch in stretches {
        found.push(Piece { stint: at, span: stretch.span.within(whole), want: stretch.usage.want })
      }
    }
  }

  found.filter(
    piece => piece.want >= noticeable and piece.span.length() > 0 and piece.span != whole
  )
}

fn Piece.work(self) -> Int { @want * @span.length() }

// Returns the average want, with each piece counting for as much work as it had.
fn typical_want(alike: [Piece]) -> Int {
  weighted = alike.sum(piece => F64(piece.want) * F64(piece.work()))
  (weighted / F64(alike.sum(piece => piece.work()))).to_int() else panic("each piece has some work")
}

// Divides the pieces so that the first lane is busy whenever a thread is, the second whenever two
// are, and so on. Each lane is in order of time.
fn lanes(alike: [Piece]) -> List<List<Piece>> {
  var events = List<(Millis, Bool, Size)>()
  for at, piece in alike {
    events.push((piece.span.from, true, at))
    events.push((piece.span.to, false, at))
  }

  var found = List<List<Piece>>()
  var occupants = List<(Size, Millis)>()  // each busy lane's piece, and when it came there
  for (time, is_start, piece) in events.sorted() {
    if is_start {
      occupants.push((piece, time))
      if found.size < occupants.size { found.push([]) }
      continue
    }

    // The piece in the top lane moves down to the one that's freed.
    freed = occupants.find_where(occupant => occupant.0 == piece) else panic("it has started")
    for lane in [freed, occupants.size - 1] {
      (at, from) = occupants[lane]
      if from < time {
        found[lane].push(Piece { ..alike[at], span: Span { from, to: time } })
      }

      occupants[lane] = (at, time)
    }

    _ = occupants.swap_remove(freed)
  }

  found
}

// Returns when a lane's work ended, or else when it began. It did either if the lane is idle at
// that end of the measurement for clearly longer than in any pause between.
fn changed_at(lane: [Span], whole: Span, blur: Millis) -> Millis? {
  runs = runs_of(lane, whole)
  first = try runs.first()
  last = runs[runs.size - 1]
  if whole.to - first.from < moment { return none }

  pause = List.filled_by(runs.size - 1, at => runs[at + 1].from - runs[at].to).max() else 0
  usual = pause * 3 / 2 + moment + blur
  if whole.to - last.to > usual { return last.to }
  if first.from - whole.from > usual { first.from } else { none }
}

// Joins the spans that touch, and leaves out a moment's work beside longer runs, such as a script's
// starting up.
fn runs_of(lane: [Span], whole: Span) -> List<Span> {
  var runs = List<Span>()
  for span in lane {
    if edit runs.last() is some(run) and run.to == span.from {
      run = Span { from: run.from, to: span.to }
    } else {
      runs.push(span)
    }
  }

  least = min(moment, (runs.map(run => run.length()).max() else 0) / 2)
  runs.filter(run => run.length() >= least or run.to == whole.to)
}

// Returns the stints with one list of their pieces replaced by another.
fn rebuilt(stints: [Stint], before: [Piece], after: [Piece], whole: Span) -> List<Stint> {
  removed = before.group_by(piece => piece.stint)
  added = after.group_by(piece => piece.stint)
  List.filled_by(stints.size, at => Size(at)).flat_map(at => {
    thread = stints[at].thread
    was = removed.get(at) else return List.filled(1, stints[at])
    now = added.get(at) else []
    if stints[at].pattern is :even { return now.map(piece => Stint { thread, span: piece.span }) }

    // This one stays an average, as it is in the model that it's compared with.
    more = (now.sum(piece => piece.work()) - was.sum(piece => piece.work())) / whole.length()
    want = (thread.want + more).clamp(0, one_processor)
    [Stint { thread: Thread { ..thread, want }, span: whole }]
  })
}

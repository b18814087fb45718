import ./examples { Work, stint }
import ./machine { ThreadShare }

const whole = Span { from: 0, to: 20 }

fn counts(timeline: Timeline) -> List<List<Size>> {
  timeline.threads.map(thread => copy thread.counts[..])
}

test "steady threads stay as they are" {
  stints = [stint(0, 20), stint(0, 20, Work { job: 0, want: 999_000 })]
  expect Timeline(stints, whole)
    == Timeline { threads: stints.map(each => copy each.thread), phases: [1] }
}

test "frames that are alike need only a phase for work and one for the pauses" {
  rival = stint(0, 20, Work { job: 1 })
  timeline = Timeline([rival, stint(0, 5), stint(0, 5), stint(9, 16), stint(9, 16)], whole)
  expect timeline.phases == [12, 8] and counts(timeline) == [[1, 1], [2, 0]]
}

test "threads with other settings aren't alike" {
  other = each(
    Work { job: none },
    Work { job: 0, nice: 1 },
    Work { job: 0, groups: [0] },
    Work { job: 0, pinned: [1] },
    Work { job: 0, policy: :idle },
    Work { job: 0, want: 800_000 },
  )
  expect counts(Timeline([stint(0, 5), stint(5, 20, other)], whole)) == [[1, 0], [0, 1]]
}

type Instant = Int where 0 <= it <= 20

test "each job is there, and wants, as much as its threads did" (
  threads: List<(Bool, Instant, Instant, ThreadShare)>,
) {
  stints = threads.map(((is_first, a, b, want)) => {
    stint(min(a, b), max(a, b), Work { job: if is_first { 0 } else { 1 }, want })
  })

  timeline = Timeline(stints, whole)
  unit = whole.length() / timeline.phases.sum()
  expect unit * timeline.phases.sum() == whole.length()
  for job in 0..2 {
    own = stints.filter(each => each.thread.job == job)
    var busy_time = 0, time = 0, wanted = 0, ids = 0
    for thread in timeline.threads.filter(thread => thread.job == job) {
      ids += thread.ids.size
      for phase, length in timeline.phases {
        there = unit * length * thread.counts[phase]
        time += there
        wanted += there * thread.want
        if thread.is_busy() { busy_time += there }
      }
    }

    expect ids == own.size and time == own.sum(each => each.span.length())
    expect busy_time == own.filter(each => each.thread.is_busy()).sum(each => each.span.length())
    expect 0 <= own.sum(each => each.span.length() * each.thread.want) - wanted <= time
  }
}

test "a group stands in for a later one of its kind, but not while it's in use" {
  var stints =
    [(0, 5), (5, 10), (8, 12), (12, 15), (15, 20), (15, 20)].map(((from, to)) => stint(from, to))
  for at in 0..6 { stints[at].thread.groups = [at] }
  reuse_groups(edit stints, [0, 0, 0, 0, 5, none])
  expect stints.map(each => each.thread.groups[0]) == [0, 0, 2, 0, 4, 5]
}

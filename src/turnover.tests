import ./examples { Work, stint }
import ./lives { Stretch }
import ./usage { Usage }

const whole = Span { from: 0, to: 3000 }

// Returns the hundredths of a processor that the work would want once it has settled.
fn settled_want(stints: [Stint]) -> Int? {
  work = (try settled(stints, whole)).sum(each => each.thread.want * each.span.length())
  work / whole.length() / noticeable
}

expect settled_want([stint(0, 3000)]) is none
expect settled_want([stint(1500, 3000)]) == 100
expect settled_want([stint(0, 1500)]) == 0
expect settled_want([stint(1000, 2000)]) == 0
expect settled_want([stint(2900, 3000)]) is none

type Length = Int where 100 <= it <= 1000

test "frames that keep a rhythm have neither begun nor ended" (
  frame: Length,
  pause: Length?,
  offset: u16,
  threads: u8,
) {
  period = frame + (pause else 0) / 2
  var stints = List<Stint>()
  for from in -(Int(offset) % period)..3000 by period {
    each = stint(max(from, 0), (from + frame).clamp(0, 3000))
    stints.grow_by(threads % 4 + 1, each)
  }

  expect settled_want(stints) is none
}

test "one frame carries on from another, though they overlap or leave a gap" {
  expect settled_want([stint(0, 2830), stint(2860, 3000)]) is none
  expect settled_want([stint(0, 1010), stint(1000, 2010), stint(2000, 3000)]) is none
}

test "starting up or polling doesn't hide when the work began" {
  expect settled_want([stint(0, 60), stint(1500, 3000)]) == 100
  expect settled_want([stint(0, 1500, Work { job: 0, want: 40_000 }), stint(1500, 3000)]) == 102
}

test "more threads than before have begun" {
  expect settled_want([stint(0, 1000), stint(1000, 3000), stint(1000, 3000)]) == 200
}

test "other work doesn't carry on what another process started" {
  other = Work { job: none }
  first = Stint { ..stint(0, 1500, Work { ..other, want: 500_000 }), source: 1 }
  expect settled_want([first, Stint { ..stint(1500, 3000, other), source: 2 }]) == 100
}

test "a lasting thread has begun if it wakes, unless it's read too seldom to see its pauses" {
  busy = Stretch { span: Span { from: 1500, to: 3000 }, usage: Usage { used: 0, want: 1_000_000 } }
  lasting = stint(0, 3000, Work { job: 0, want: 500_000 })
  expect settled_want([Stint { ..lasting, pattern: :averaged([busy], 0) }]) == 100
  expect settled_want([Stint { ..lasting, pattern: :averaged([busy], 2000) }]) is none
}

// Works out from a thread's readings when it was there, and what it wanted meanwhile.
import ./fair { one_processor }
import ./machine { ThreadShare, noticeable }
import ./priority { Nice }
import ./procfs { Nanos, Stat, Status, Times, nanos_per_tick }
import ./sample { ThreadReading }
import ./timeline { Millis, Span }
import ./usage { Usage }
import ./waits { Waits }

// Work that's briefer than this is too seldom seen, and then too roughly, to be modeled.
const shortest_followed: Millis = 100

pub fn in_millis(time: Nanos) -> Millis { time / 1_000_000 }

// A time in which a thread was busy all along, or wasn't at all.
pub data Stretch { span: Span, usage: Usage }

// A process, and its nice value when a thread in it or below it was first seen.
pub data Ancestor { process: Int, nice: Nice }

pub data Life {
  id: Int,
  ancestors: List<Ancestor>,  // its own process first
  is_new: Bool,               // whether it started during the measurement
  born: Millis,
  latest: ThreadReading,
  pace: ThreadShare,         // what it was using when it was last read
  stretches: List<Stretch>,  // from when it was born or the measurement began, to `latest`
  waits: Waits = Waits {},
  longest_unread: Millis = 0,
  groups: List<Size>? = none,
  ending: Span? = none,  // from when it was last known to be there, to when it was missed
}

// Takes a thread's first reading. `began` is when the measurement did.
pub fn Life.new(
  id: Int,
  take reading: ThreadReading,
  take ancestors: List<Ancestor>,
  began: Nanos,
) -> Life {
  birth = at_birth(reading)
  so_far = usage.of_interval(birth, reading)
  born = in_millis(birth.at)
  is_new = birth.at + nanos_per_tick > began
  first = Stretch { span: Span { from: born, to: in_millis(reading.at) }, usage: so_far }
  stretches: List<Stretch> = if is_new { [first] } else { [] }
  Life { id, ancestors, is_new, born, latest: reading, pace: so_far.used, stretches }
}

// Returns what would have been read as the thread started. The kernel only says in which tick.
fn at_birth(reading: ThreadReading) -> ThreadReading {
  tick = min(reading.stat.started, reading.at / nanos_per_tick)
  ThreadReading {
    ..reading,
    at: min(tick * nanos_per_tick + nanos_per_tick / 2, reading.at),
    stat: Stat { ..reading.stat, is_runnable: true },
    times: Times { ran: 0, waited: 0 },
    status: Status { ..reading.status, sleeps: 0 },
  }
}

// Takes a later reading of the same thread.
pub fn Life.record(edit self, take reading: ThreadReading) {
  interval = usage.of_interval(@latest, reading)
  unread = Span { from: in_millis(@latest.at), to: in_millis(reading.at) }
  extend(edit @stretches, unread, interval)
  @longest_unread = max(@longest_unread, unread.length())
  @waits.record(@latest, reading)
  @pace = interval.used
  @latest = reading
}

fn extend(edit stretches: List<Stretch>, span: Span, added: Usage) {
  if span.length() == 0 { return }

  if edit stretches.last() is some(last) and are_alike(last.usage, added) {
    joined = Span { from: last.span.from, to: span.to }
    last = Stretch { span: joined, usage: average([last, Stretch { span, usage: added }], joined) }
  } else {
    stretches.push(Stretch { span, usage: added })
  }
}

// A thread that goes from polling to working flat out was busy all along, but has begun something.
fn are_alike(first: Usage, second: Usage) -> Bool {
  is_busy(first) == is_busy(second) and (first.want - second.want).abs() < one_processor * 3 / 4
}

pub fn is_busy(usage: Usage) -> Bool { usage.want >= noticeable }

// Returns the usage over the whole of a span, which counts as none outside of the stretches.
pub fn average(stretches: [Stretch], span: Span) -> Usage {
  if span.length() == 0 { return Usage { used: 0, want: 0 } }

  var used = 0, want = 0
  for stretch in stretches {
    length = stretch.span.within(span).length()
    used += stretch.usage.used * length
    want += stretch.usage.want * length
  }

  Usage { used: used / span.length(), want: want / span.length() }
}

// Returns the stretches up to the thread's end. An ended thread's counters can't be read, so it's
// taken to have stayed runnable, or asleep, as it last was.
pub fn Life.stretches_until(self, end: Millis) -> List<Stretch> {
  want = if @latest.stat.policy is :real_time { @pace } else { one_processor }
  rest = if @latest.stat.is_runnable {
    Usage { used: @pace, want }
  } else {
    Usage { used: 0, want: 0 }
  }

  var stretches = @stretches
  extend(edit stretches, Span { from: in_millis(@latest.at), to: end }, rest)
  least = @waits.least_want()
  for edit stretch in stretches { stretch.usage = stretch.usage.wanting(least) }
  stretches
}

// Returns when it was last known to be there.
pub fn Life.last_seen(self) -> Millis { @ending?.from else in_millis(@latest.at) }

pub fn Life.is_brief(self) -> Bool { @last_seen() - @born < shortest_followed }

// A thread ended somewhere within its `ending`. If its starter started something in that time, it
// most likely did so because this thread had ended. `starts` are those times, in order.
pub fn Life.likely_end(self, starts: [Millis]) -> Millis {
  ending = @ending else return @last_seen()
  tick = in_millis(nanos_per_tick)  // A start is only known to this.
  middle = (ending.from + ending.to) / 2
  later = starts.partition_point(start => start < middle)
  nearest = starts[max(later - 1, 0)..min(later + 1, starts.size)]
    .filter(start => max(ending.from - tick, @born + 1) <= start <= ending.to)
    .min_by(start => (start - middle).abs())
  max(nearest else middle, in_millis(@latest.at))
}

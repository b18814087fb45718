// Finds the threads that wait for a processor nearly all the time.
//
// Linux only counts a wait when it ends, so between two readings, one that's still going on looks
// like sleep. A starved thread runs so little that this would swamp what it wants. So its readings
// are followed, and time only counts as sleep once it can't be part of a wait.
import ./fair { one_processor }
import ./machine { ThreadShare }
import ./procfs { Nanos }
import ./sample { ThreadReading }
import ./usage { fraction }

// The last turn's wait isn't counted yet. With up to this many turns between two readings, that one
// may be most of the waiting. With more, a starved thread's counted waits would fill half the time.
const few_turns = 3

// A thread that waits a tenth of a second for each turn, on average, is being kept from a processor
// even if it was asleep when it was read. Ordinary waits are a few time slices, and far shorter.
const long_wait: Nanos = 100_000_000

// How a thread has spent its time since it was first read.
pub data Waits {
  elapsed: Nanos = 0,
  ran: Nanos = 0,
  slept: Nanos = 0,    // at least
  pending: Nanos = 0,  // the most that may belong to a wait that hasn't ended
  is_seen_waiting: Bool = false,
}

// Takes a thread's last two readings.
pub fn Waits.record(edit self, earlier: ThreadReading, later: ThreadReading) {
  elapsed = later.at - earlier.at
  ran = later.times.ran - earlier.times.ran

  // The count can fall if another thread calls exec, and so takes over this one's ID.
  waited = max(later.times.waited - earlier.times.waited, 0)

  // A wait that began before the first reading is counted in full, so this can be negative.
  unexplained = max(@pending + elapsed - ran - waited, 0)
  @pending = if not later.stat.is_runnable {
    0
  } else if ran > 0 {
    min(unexplained, elapsed)
  } else {
    unexplained
  }

  @slept += unexplained - @pending
  @elapsed += elapsed
  @ran += ran

  // A real-time thread is taken to want what it got, however long it waited.
  if later.stat.policy is :real_time { return }

  // A turn is a time for which it was awake, from one sleep to the next.
  turns = max(later.status.sleeps - earlier.status.sleeps, 0) + 1

  // One that's seldom read may just happen to be awake both times, so its waits have to fit.
  is_still_waiting = earlier.stat.is_runnable
    and later.stat.is_runnable
    and (waited * 2 >= elapsed or (turns <= few_turns and waited >= ran))
  if is_still_waiting or waited / long_wait >= turns { @is_seen_waiting = true }
}

fn Waits.awake(self) -> Int { @elapsed - @slept }

// Starved work may sleep for longer than it runs, but it's never taken to want less than this.
const starved_want = one_processor / 10

// Returns the least that each of these threads is taken to want. That's nothing, unless between
// them they were waiting for nine tenths of the time. Threads that take turns compete as one, so
// the one that waited longest stands for them all.
pub fn least_wants(threads: [Waits]) -> List<ThreadShare> {
  var wants = List.filled(threads.size, ThreadShare(0))
  waiting = List.filled_by(threads.size, at => at).filter(at => threads[at].is_seen_waiting)
  longest = waiting.max_by(at => threads[at].awake()) else return wants
  elapsed = threads[longest].elapsed
  ran = waiting.sum(at => threads[at].ran)
  awake = waiting.sum(at => threads[at].awake())
  unhindered = ran + max(elapsed - awake, 0)  // how long it would have taken with no waits
  if unhindered >= elapsed / 10 { return wants }

  want = if unhindered == 0 { one_processor } else { max(fraction(ran, unhindered), starved_want) }
  wants[longest] = want
  wants
}

// Returns the least that a thread is taken to want, whatever the others did.
pub fn Waits.least_want(self) -> ThreadShare { least_wants([self])[0] }

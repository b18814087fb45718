// Says what nice value a thread, or what takes its place, will have in later frames.
//
// Each thread of a job that works frame by frame has a base, which is the nice value that it comes
// from. A shift moves all of the job's bases down by the same steps, and a frame adds to its base.
// long_frames.stet guesses the bases, and additions.stet what's added.
part of machine

// Where a thread's nice value comes from.
pub type Origin =
  // It's other work, or in a steady job, and keeps the value that it has.
  | steady
  // It was there throughout. Its base is more than its own value if its script's renice has yet to
  // reach it, and less if it alone was reniced.
  | lasting(base: Nice)
  // It started or ended during the measurement.
  | frame(Frame)

pub data Frame {
  starter: Frozen<Starter>,
  base: Nice,  // the starter's value
  added: Added,
}

// A process that starts a job's frames, and was there throughout the measurement.
pub data Starter { process: Int, name: Text, can_be_reniced: Bool = true }

// This has room for two differences between nice values.
pub type Added = Int where -80 <= it <= 80

// Returns the value in later frames after a shift of this many steps, or by default with no change.
pub fn Thread.later_nice(self, steps: Size = 0) -> Nice {
  match @origin {
    :steady => lowered(@nice, steps)
    :lasting(base) => max(@nice, lowered(base, steps))  // No thread is raised.
    :frame(frame) => frame.nice(steps)
  }
}

pub fn Frame.nice(self, steps: Size = 0) -> Nice {
  starter_nice = if @starter.can_be_reniced { lowered(@base, steps) } else { @base }
  (starter_nice + @added).clamp(highest_nice, lowest_nice)
}

fn lowered(nice: Nice, steps: Size) -> Nice { min(nice + steps, lowest_nice) }

pub fn Thread.is_frame(self) -> Bool { @origin is :frame(_) }

fn Thread.frame(self) -> Frame? {
  if @origin is :frame(frame) { frame } else { none }
}

// Says that a shift raises no thread that lasts, and leaves no later frame higher than it would
// have been. Those frames add what they did before to the value that their starter is given.
pub proof fn shifting_raises_nothing(thread: Thread, steps: Size) {
  claim if not thread.is_frame() { thread.later_nice(steps) >= thread.nice }
  claim thread.later_nice(steps) >= unchanged_nice(thread)
  claim if thread.origin is :frame(frame) and frame.starter.can_be_reniced {
    starter = Thread { ..thread, origin: :steady, nice: frame.base }
    thread.later_nice(steps) == max(min(starter.later_nice(steps) + frame.added, 19), -20)
  }
}

// Leveling takes no thread further than later frames would have been with no change.
pub proof fn leveling_adds_nothing(thread: Thread) {
  claim thread.later_nice(0) == unchanged_nice(thread)
}

spec fn unchanged_nice(thread: Thread) -> Int {
  match thread.origin {
    :steady => thread.nice
    :lasting(base) => max(thread.nice, base)
    :frame(frame) => max(min(frame.base + frame.added, 19), -20)
  }
}

// The settings that Linux turns into scheduling weights.
import ./fair { Weight }

pub const highest_nice = -20
pub const lowest_nice = 19

// A higher number is a lower priority.
pub type Nice = Int where highest_nice <= it <= lowest_nice

// The kernel's weight for each nice value, from -20 to 19.
const nice_weights: [Weight; 40] = [
  88761, 71755, 56483, 46273, 36291, 29154, 23254, 18705, 14949, 11916,
  9548, 7620, 6100, 4904, 3906, 3121, 2501, 1991, 1586, 1277,
  1024, 820, 655, 526, 423, 335, 272, 215, 172, 137,
  110, 87, 70, 56, 45, 36, 29, 23, 18, 15,
]

const idle_weight = 3

// Real-time threads run before all others, which this weight stands in for.
const real_time_weight = 1 << 30

pub fn nice_weight(nice: Nice) -> Weight { nice_weights[nice + 20] }

// A thread's scheduling policy. Only `normal`, which includes SCHED_BATCH, takes notice of nice.
pub type Policy = normal | idle | real_time

pub fn thread_weight(policy: Policy, nice: Nice) -> Weight {
  match policy {
    :normal => nice_weight(nice)
    :idle => idle_weight
    :real_time => real_time_weight
  }
}

// cpu.weight in version 2 of control groups. It reads as 0 in a group that's marked idle.
pub type CpuWeight = Int where 0 <= it <= 10_000

// cpu.shares in version 1.
pub type CpuShares = Int where 2 <= it <= 262_144

// The priority of a session or a control group, in the units of the file that sets it.
pub type GroupPriority = session_nice(Nice) | cpu_weight(CpuWeight) | cpu_shares(CpuShares)

pub fn GroupPriority.weight(self) -> Weight {
  match self {
    :session_nice(nice) => nice_weight(nice)
    :cpu_weight(0) => idle_weight
    :cpu_weight(weight) => (weight * 1024 + 50) / 100
    :cpu_shares(shares) => shares
  }
}

// Returns the number that its file holds.
pub fn GroupPriority.value(self) -> Int {
  claim if self is :session_nice(nice) { result == nice }
  claim if self is :cpu_weight(weight) { result == weight }
  claim if self is :cpu_shares(shares) { result == shares }

  match self {
    :session_nice(nice) => nice
    :cpu_weight(weight) => weight
    :cpu_shares(shares) => shares
  }
}

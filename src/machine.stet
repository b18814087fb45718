// What the model knows about a machine: its threads, how they're grouped, and the time on offer.
import ./fair { Share, one_processor }
import ./priority { GroupPriority, Nice, Policy }

pub type ThreadShare = Int where 0 <= it <= one_processor

pub data Thread {
  id: Int,
  job: Size?,          // its position in the machine's jobs, or none if it's other work
  groups: List<Size>,  // positions in the machine's groups, from the outermost inward
  policy: Policy = :normal,
  nice: Nice = 0,
  want: ThreadShare,  // what it would use if it never had to wait for a processor
}

// A session or a control group, which competes for time as one.
pub data Group { name: Text, priority: GroupPriority }

// A process that the user named, with its descendants.
pub data Job { process: Int, name: Text, measured: Share }

pub data Machine {
  capacity: Share,
  jobs: List<Job>,
  groups: List<Group>,
  threads: List<Thread>,  // `Machine.new` puts the threads of each group next to each other.
}

pub fn Machine.new(
  capacity: Share,
  take jobs: List<Job>,
  take groups: List<Group>,
  take threads: List<Thread>,
) -> Machine {
  threads.sort_with((a, b) => a.groups < b.groups)
  Machine { capacity, jobs, groups, threads }
}

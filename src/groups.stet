// Finds the groups that the scheduler has put each thread in.
import ./kernel_files { read, read_as }
import ./machine { Group }
import ./procfs
import ./sample { ThreadReading }

// The groups found so far.
pub type Catalog {
  pub readonly groups: List<Group> = [],
  groups_sessions: Bool,
  by_autogroup: Map<Int, Size> = Map(),
}

pub fn Catalog.open() -> Catalog {
  // The file is missing if the kernel was built without autogroups.
  Catalog { groups_sessions: read("/proc/sys/kernel/sched_autogroup_enabled")?.trim() == "1" }
}

// Returns the positions of a thread's groups, outermost first, or none if it has ended.
pub fn Catalog.locate(edit self, thread: ThreadReading) -> List<Size>? {
  // Groups only divide the time that real-time threads leave.
  if thread.stat.policy is :real_time or not @groups_sessions { return [] }

  autogroup = try read_as("/proc/{thread.process}/autogroup", procfs.parse_autogroup)
  :group(number, nice) = autogroup else return []
  if not @by_autogroup.has(number) {
    @by_autogroup[number] = @groups.size
    @groups.push(Group { name: "session {thread.stat.session}", priority: :session_nice(nice) })
  }

  [@by_autogroup[number]]
}

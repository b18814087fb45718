// Finds the groups that the scheduler has put each thread in.
import ./cgroups { Membership }
import ./kernel_files { exists, read, read_as }
import ./machine { Group }
import ./procfs
import ./sample { ThreadReading }

// What tells a group from the others, even in another catalog.
type Identity = autogroup(Int) | control_group(Membership)

// The groups found so far.
pub type Catalog {
  pub readonly groups: List<Group> = [],
  pub readonly gone: Set<Size> = Set(),  // the groups that were only in an earlier catalog
  identities: List<Identity> = [],       // one for each group
  groups_sessions: Bool,
  by_autogroup: Map<Int, Size> = Map(),
  by_path: Map<List<Text>, Size?> = Map(),  // none for a control group that the scheduler ignores
}

pub fn Catalog.open() -> Catalog {
  // The file is missing if the kernel was built without autogroups.
  Catalog { groups_sessions: read("/proc/sys/kernel/sched_autogroup_enabled")?.trim() == "1" }
}

// Returns the positions of a thread's groups, outermost first, or none if it has ended.
pub fn Catalog.locate(edit self, id: Int, thread: ThreadReading) -> List<Size>? {
  // Groups only divide the time that real-time threads leave.
  if thread.stat.policy is :real_time { return [] }

  // The file is missing if the kernel was built without control groups.
  folder: Path = "/proc/{thread.process}/task/{id}"
  membership = read_as("{folder}/cgroup", cgroups.parse_membership)
    else Membership { version: :two, names: [] }

  var positions = List<Size>()
  for depth in 0..=membership.names.size {
    if @control_group(membership.version, membership.names[..depth]) is some(position) {
      positions.push(position)
    }
  }

  // Sessions only count outside of control groups. In version 1, even one that we can't read does.
  is_controlled =
    not positions.is_empty() or (membership.version is :one and not membership.names.is_empty())
  if not is_controlled and @session(thread) is some(position) { positions.push(position) }

  // If the thread has ended, that's why its files were missing.
  if exists(folder) { positions } else { none }
}

fn Catalog.control_group(edit self, version: cgroups.Version, names: [Text]) -> Size? {
  if not @by_path.has(names) {
    position = if cgroups.read_group(version, names) is some(group) {
      some(@add(:control_group(Membership { version, names }), group))
    } else {
      none
    }

    @by_path[names] = position
  }

  @by_path[names]
}

fn Catalog.session(edit self, thread: ThreadReading) -> Size? {
  if not @groups_sessions { return none }

  autogroup = try read_as("/proc/{thread.process}/autogroup", procfs.parse_autogroup)
  :group(number, nice) = autogroup else return none
  if not @by_autogroup.has(number) {
    position = @add(:autogroup(number), Group {
      name: "session {thread.stat.session}",
      file: "/proc/{thread.process}/autogroup",
      priority: :session_nice(nice),
    })

    @by_autogroup[number] = position
  }

  @by_autogroup[number]
}

// Returns the position here of a group in an earlier catalog. If it has gone, it's added as it was.
pub fn Catalog.adopt(edit self, earlier: Catalog, position: Size) -> Size {
  identity = earlier.identities[position]
  found = match identity {
    :autogroup(number) => @by_autogroup.get(number)
    :control_group(membership) => @control_group(membership.version, membership.names)
  }

  if found is some(known) { return known }

  added = @identities.find(identity) else @add(identity, earlier.groups[position])
  @gone.add(added)
  added
}

fn Catalog.add(edit self, take identity: Identity, take group: Group) -> Size {
  @identities.push(identity)
  @groups.push(group)
  @groups.size - 1
}

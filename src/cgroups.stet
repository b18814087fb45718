// Reads the processor settings of control groups, at the places where they're normally mounted.
import ./fair { Share, one_processor }
import ./kernel_files { Malformed, exists, read, read_as }
import ./machine { Group }
import ./priority { CpuShares, CpuWeight }

pub type Version = one | two

// A control group in the hierarchy that has the cpu controller. The top one has no names.
pub data Membership { version: Version, names: List<Text> }

// Parses a thread's `cgroup` file, which has a line "ID:CONTROLLERS:PATH" for each hierarchy.
pub fn parse_membership(text: Str) -> Membership? {
  var found = Membership { version: :two, names: [] }

  // Only a newline ends a line. A carriage return is part of a name.
  for line in text.split('\n') {
    if line.is_empty() { continue }
    (_, some(rest)) = line.cut(':') else return none
    (controllers, some(path)) = rest.cut(':') else return none
    names = path.split('/').filter(name => not name.is_empty()).map(name => Text(name))
    if controllers.split(',').has("cpu") { return Membership { version: :one, names } }
    if controllers.is_empty() { found.names = names }
  }

  found
}

// Returns none unless the scheduler treats the control group as one of its groups. It doesn't if
// the cpu controller is off there, or for the machine's top group. A container's top group counts.
pub fn read_group(version: Version, names: [Text]) -> Group? {
  name = "control group /{names.join("/")}"
  mount: Path = match version {
    :one => "/sys/fs/cgroup/cpu"
    :two => "/sys/fs/cgroup"
  }

  folder: Path = if names.is_empty() { mount } else { try mount.inside(names.join("/")) }
  match version {
    :one => {
      if exists("{folder}/release_agent") { return none }  // Only the machine's top has this.
      shares = try read_as("{folder}/cpu.shares", text => CpuShares.of(try text.trim().to_int()))
      file = "{mount}/{(names + ["cpu.shares"]).join("/")}"
      Group { name, file, priority: :cpu_shares(shares), quota: version_one_quota(folder) }
    }
    :two => {
      weight = try read_as("{folder}/cpu.weight", text => CpuWeight.of(try text.trim().to_int()))
      file = "{mount}/{(names + ["cpu.weight"]).join("/")}"
      Group { name, file, priority: :cpu_weight(weight), quota: version_two_quota(folder) }
    }
  }
}

fn version_one_quota(folder: Path) -> Share? {
  time = try read("{folder}/cpu.cfs_quota_us")
  if time.trim() == "-1" { return none }

  period = try read("{folder}/cpu.cfs_period_us")
  quota = parse_quota(time, period) else fail Malformed { path: "{folder}/cpu.cfs_quota_us" }
  quota
}

fn version_two_quota(folder: Path) -> Share? {
  text = try read("{folder}/cpu.max")
  (time, period) = text.cut(' ')
  if time == "max" { return none }

  quota = parse_quota(time, period else "") else fail Malformed { path: "{folder}/cpu.max" }
  quota
}

fn parse_quota(time: Str, period: Str) -> Share? {
  Share.of(
    try (try time.trim().to_int()).mul_div(one_processor, try period.trim().to_int(), :floor)
  )
}

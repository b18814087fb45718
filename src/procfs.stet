// Parses the files of /proc. Each parser returns none if the text isn't in the kernel's format.
import ./priority { Nice, Policy }

// /proc counts times in hundredths of a second, whatever the kernel's own tick rate is.
pub const nanos_per_tick = 10_000_000

// PF_EXITING. A thread with this flag may already show the top control group in place of its own.
const exiting_flag = 4

// The file `stat` of a process or a thread.
pub data Stat {
  name: Text,
  is_runnable: Bool,
  has_exited: Bool,
  parent: Int,
  session: Int,
  ticks: Size,  // time used, with that of ended threads and of children that were waited for
  nice: Nice,
  started: Size,  // tells it from a later one with the same ID
  policy: Policy,
}

pub fn parse_stat(text: Str) -> Stat? {
  // The name may contain anything, including spaces and parentheses.
  (head, some(tail)) = text.cut_last(')') else return none
  (_, some(name)) = head.cut('(') else return none
  fields = tail.words().list()
  state = try fields.first()

  var ticks = 0
  for number in 14..=17 { ticks += try Size.of(try stat_field(fields, number)) }

  Stat {
    name,
    is_runnable: state == "R",
    has_exited: state is "Z" | "X" or ((try stat_field(fields, 9)) & exiting_flag) != 0,
    parent: try stat_field(fields, 4),
    session: try stat_field(fields, 6),
    ticks: try Size.of(ticks),
    nice: try Nice.of(try stat_field(fields, 19)),
    started: try Size.of(try stat_field(fields, 22)),
    policy: try policy_numbered(try stat_field(fields, 41)),
  }
}

// Takes a field's number in proc_pid_stat(5), where the first one after the name is 3.
fn stat_field(fields: [Str], number: Int) -> Int? { (try fields.get(number - 3)).to_int() }

table policy_numbered(number: Int) -> Policy? {
  0 or 3 or 7 => :normal     // SCHED_OTHER, SCHED_BATCH, SCHED_EXT
  1 or 2 or 6 => :real_time  // SCHED_FIFO, SCHED_RR, SCHED_DEADLINE
  5           => :idle
  else        => none
}

// The limit is 73 years, so that two of these can be added.
pub type Nanos = Int where 0 <= it <= 1 << 61

// A thread's `schedstat`: its time on a processor, and its time waiting for one.
pub data Times { ran: Nanos, waited: Nanos }

pub fn parse_schedstat(text: Str) -> Times? {
  [ran, waited, ..] = text.words().list() else return none
  Times { ran: try Nanos.of(try ran.to_int()), waited: try Nanos.of(try waited.to_int()) }
}

// What's needed from a thread's `status`.
pub data Status { sleeps: Size, affinity: List<Int> }

pub fn parse_status(text: Str) -> Status? {
  Status {
    sleeps: try Size.of(try (try status_field(text, "voluntary_ctxt_switches:")).to_int()),
    affinity: try parse_processor_list(try status_field(text, "Cpus_allowed_list:")),
  }
}

fn status_field(text: Str, label: Str) -> Text? {
  for line in text.split('\n') {
    if line.strip_prefix(label) is some(value) { return value.trim() }
  }

  none
}

// Reads a list such as "0-3,8".
fn parse_processor_list(text: Str) -> List<Int>? {
  var numbers = List<Int>()
  for range in text.split(',') {
    (first, last) = range.cut('-')
    low = try u16.of(try first.to_int())
    high = try u16.of(try (last else first).to_int())
    for number in low..=high { numbers.push(number) }
  }

  numbers
}

// A process's `autogroup`, which is the scheduler's group for its session.
pub type Autogroup = no_group | group(number: Int, nice: Nice)

pub fn parse_autogroup(text: Str) -> Autogroup? {
  if text.is_blank() { return :no_group }
  [name, "nice", nice] = text.words().list() else return none
  :group(try (try name.strip_prefix("/autogroup-")).to_int(), try Nice.of(try nice.to_int()))
}

// From /proc/loadavg. It changes whenever a thread starts, or ends and is waited for.
pub data Census { threads: Int, latest_id: Int }

pub fn parse_census(text: Str) -> Census? {
  [_, _, _, counts, latest_id] = text.words().list() else return none
  Census { threads: try (try counts.cut('/').1).to_int(), latest_id: try latest_id.to_int() }
}

// Reads /proc/stat, and returns the ticks that a hypervisor has taken from each online processor.
pub fn parse_stolen_ticks(text: Str) -> Map<Int, Size>? {
  var stolen = Map<Int, Size>()
  for line in text.lines() {
    fields = line.words().list()
    number = fields.first()?.strip_prefix("cpu")?.to_int() else continue
    stolen[number] = try Size.of(try (try fields.get(8)).to_int())
  }

  if stolen.is_empty() { none } else { stolen }
}

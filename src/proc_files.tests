// Spells out /proc's files for the fake machines. It shares no code with the program.
import system
import server/scenarios { write_file }

// The scheduling policies, with their numbers in sched(7).
pub table SchedulingPolicy | number: Int {
  other                    | 0
  fifo                     | 1
  batch                    | 3
  idle                     | 5
}

pub data ProcFile { path: Text, contents: List<u8> }

// A name can be any bytes.
fn file(take path: Text, text: Str) -> ProcFile {
  ProcFile { path, contents: system.raw_name_bytes(text) }
}

pub fn write_files(files: [ProcFile]) {
  for ProcFile { path, contents } in files { write_file(path, contents) }
}

pub fn group_sessions(is_on: Bool) {
  write_file("/proc/sys/kernel/sched_autogroup_enabled", if is_on { "1\n" } else { "0\n" })
}

// Takes the ticks that a hypervisor has stolen from each processor.
pub fn machine_files(stolen_ticks: [Int]) -> List<ProcFile> {
  lines = List.filled_by(stolen_ticks.size, at => "cpu{at} 0 0 0 0 0 0 0 {stolen_ticks[at]} 0 0\n")
  [file("/proc/self/schedstat", "0 0 1\n"), file("/proc/stat", lines.join(""))]
}

pub fn census_file(threads: Int, latest_id: Int) -> ProcFile {
  file("/proc/loadavg", "0.00 0.00 0.00 1/{threads} {latest_id}\n")
}

const nanos_per_tick = 10_000_000

// What /proc shows of one thread.
pub data ProcThread {
  id: Int,
  process: Int,
  name: Text,
  parent: Int,
  session: Int,  // 0 if it has no autogroup
  session_nice: Int,
  cgroup: Text,
  processors: Int,  // It may run on all of them.
  policy: SchedulingPolicy = :other,
  nice: Int,
  is_runnable: Bool,
  started: Int,  // in ticks
  ran: Int,      // in nanoseconds
  waited: Int = 0,
  sleeps: Int,
}

pub fn ProcThread.files(self) -> List<ProcFile> {
  [
    file("{@folder()}/stat", @stat_line(@ran / nanos_per_tick)),
    file("{@folder()}/cgroup", "{@cgroup}\n"),
    @schedstat_file(),
    @status_file("0-{@processors - 1}"),
  ]
}

fn ProcThread.folder(self) -> Text { "/proc/{@process}/task/{@id}" }

pub fn ProcThread.schedstat_file(self) -> ProcFile {
  file("{@folder()}/schedstat", "{@ran} {@waited} 1\n")
}

pub fn ProcThread.status_file(self, affinity: Str) -> ProcFile {
  text = "Cpus_allowed_list:\t{affinity}\nvoluntary_ctxt_switches:\t{@sleeps}\n"
  file("{@folder()}/status", text)
}

// Takes a process's first thread, and the ticks that the whole process has used.
pub fn ProcThread.process_files(self, ticks: Int) -> List<ProcFile> {
  // An autogroup's number isn't its session's.
  autogroup = "/autogroup-{@session + 1000} nice {@session_nice}\n"
  [
    file("/proc/{@process}/stat", @stat_line(ticks)),
    file("/proc/{@process}/autogroup", if @session == 0 { "" } else { autogroup }),
  ]
}

fn ProcThread.stat_line(self, ticks: Int) -> Text {
  state = if @is_runnable { "R" } else { "S" }
  "{@id} ({@name}) {state} {@parent} 0 {@session} 0 -1 0 0 0 0 0 {ticks} 0 0 0 20 {@nice} 1 0 "
    + "{@started}{" 0".repeat(18)} {@policy.number}{" 0".repeat(11)}\n"
}

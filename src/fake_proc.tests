// Runs the program against a /proc that's made of plain files.
import system
import tasks
import server/scenarios { CommandResult, start_command, write_file }

// The scheduling policies, with their numbers in sched(7).
pub table SchedulingPolicy | number: Int {
  other                    | 0
  fifo                     | 1
  batch                    | 3
  idle                     | 5
}

// A process whose threads never sleep, unless `percent` is 0. They're numbered from its own ID.
pub data Running {
  id: Int,
  percent: Int,              // what each thread gets of a processor
  is_starved: Bool = false,  // whether it stays runnable even if it gets nothing
  name: Text = "render",
  parent: Int = 1,
  session: Int = 0,  // 0 if it has no autogroup
  session_nice: Int = 0,
  policy: SchedulingPolicy = :other,
  cgroup: Text = "0::/",
  nices: List<Int> = [0],  // one for each thread
}

// Writes the files of a machine with two processors, whose processes have run for `seconds`.
pub fn write_proc(processes: [Running], seconds: Int) {
  write_file("/proc/self/schedstat", "0 0 1\n")
  write_file("/proc/loadavg", "0.00 0.00 0.00 1/80 999\n")
  write_file("/proc/stat", "cpu0 0 0 0 0 0 0 0 0 0 0\ncpu1 0 0 0 0 0 0 0 0 0 0\n")
  for process in processes {
    folder = "/proc/{process.id}"
    ticks = process.percent * seconds
    write_file("{folder}/stat", stat_line(process, process.nices[0], ticks * process.nices.size))
    autogroup = "/autogroup-{process.session + 1000} nice {process.session_nice}\n"
    write_file("{folder}/autogroup", if process.session == 0 { "" } else { autogroup })
    for at, nice in process.nices {
      task = "{folder}/task/{process.id + at}"
      write_file("{task}/stat", stat_line(process, nice, ticks))
      write_file("{task}/cgroup", system.raw_name_bytes("{process.cgroup}\n"))
      write_file("{task}/schedstat", "{ticks * 10_000_000} 0 1\n")
      write_file("{task}/status", "Cpus_allowed_list:\t0-1\nvoluntary_ctxt_switches:\t1\n")
    }
  }
}

fn stat_line(process: Running, nice: Int, ticks: Int) -> Text {
  state = if process.percent == 0 and not process.is_starved { "S" } else { "R" }
  "{process.id} ({process.name}) {state} {process.parent} 0 {process.session} 0 -1 0 0 0 0 0 "
    + "{ticks} 0 0 0 20 {nice} 1 0 77{" 0".repeat(18)} {process.policy.number}"
    + "{" 0".repeat(11)}\n"
}

pub fn group_sessions(is_on: Bool) {
  write_file("/proc/sys/kernel/sched_autogroup_enabled", if is_on { "1\n" } else { "0\n" })
}

// Runs the program for its default 3 seconds. `meanwhile` runs between its two samples.
pub fn measure_while(processes: [Running], arguments: Str, meanwhile: fn()) -> CommandResult {
  write_proc(processes, 10)
  command = start_command(arguments)
  for step in 1..=60 {
    _ = tasks.sleep(49ms)
    if step == 20 {
      write_proc(processes, 13)
      meanwhile()
    }

    // A real-time thread wants what it got, so its time can't all come at once.
    for process in processes.filter(each => each.policy is :fifo) {
      ran = process.percent * (10_000 + 50 * step) * 10_000
      for at in 0..process.nices.size {
        write_file("/proc/{process.id}/task/{process.id + at}/schedstat", "{ran} 0 1\n")
      }
    }
  }

  exit_code = command.wait_for_exit(1m) else panic("the program ends")
  CommandResult { exit_code, stdout: command.stdout(), stderr: command.stderr() }
}

pub fn measure(processes: [Running], arguments: Str) -> CommandResult {
  measure_while(processes, arguments, () => {})
}

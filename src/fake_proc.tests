// Runs the program against a /proc that's made of plain files.
import tasks
import server/scenarios { CommandResult, start_command }
import ./proc_files { ProcThread, SchedulingPolicy, census_file, machine_files, write_files }

// A process whose threads never sleep, unless `percent` is 0. They're numbered from its own ID.
pub data Running {
  id: Int,
  percent: Int,              // what each thread gets of a processor
  is_starved: Bool = false,  // whether it stays runnable even if it gets nothing
  name: Text = "render",
  parent: Int = 1,
  session: Int = 0,  // 0 if it has no autogroup
  session_nice: Int = 0,
  policy: SchedulingPolicy = :other,
  cgroup: Text = "0::/",
  nices: List<Int> = [0],  // one for each thread
}

// Returns the process's threads once they've been there for `millis`.
pub fn Running.threads(self, millis: Int) -> List<ProcThread> {
  List.filled_by(@nices.size, at => ProcThread {
    id: @id + at,
    process: @id,
    name: @name,
    parent: @parent,
    session: @session,
    session_nice: @session_nice,
    cgroup: @cgroup,
    processors: 2,
    policy: @policy,
    nice: @nices[at],
    is_runnable: @percent > 0 or @is_starved,
    started: 77,
    ran: @percent * millis * 10_000,
    sleeps: 1,
  })
}

// Writes the files of a machine with two processors, whose processes have run for `seconds`.
fn write_proc(processes: [Running], seconds: Int) {
  write_files(machine_files(stolen_ticks: [0, 0]) + [census_file(threads: 80, latest_id: 999)])
  for process in processes {
    threads = process.threads(seconds * 1000)
    write_files(threads[0].process_files(process.percent * seconds * threads.size))
    for thread in threads { write_files(thread.files()) }
  }
}

// Runs the program for its default 3 seconds. `meanwhile` runs between its two samples.
pub fn measure_while(processes: [Running], arguments: Str, meanwhile: fn()) -> CommandResult {
  write_proc(processes, 10)
  command = start_command(arguments)
  for step in 1..=60 {
    _ = tasks.sleep(49ms)
    if step == 20 {
      write_proc(processes, 13)
      meanwhile()
    }

    // A real-time thread wants what it got, so its time can't all come at once.
    for process in processes.filter(each => each.policy is :fifo) {
      write_files(process.threads(10_000 + 50 * step).map(thread => thread.schedstat_file()))
    }
  }

  exit_code = command.wait_for_exit(1m) else panic("the program ends")
  CommandResult { exit_code, stdout: command.stdout(), stderr: command.stderr() }
}

pub fn measure(processes: [Running], arguments: Str) -> CommandResult {
  measure_while(processes, arguments, () => {})
}

// Runs printed commands on a fake machine, as a shell and the kernel would. It shares no code with
// the program, and fails the test at a command that does anything but lower the given work.
import server/scenarios { CommandResult, write_file }
import ./fake_proc { Running }
import ./shell_lines { kernel_calls }

pub data World {
  processes: List<Running>,
  weights: Map<Text, Int>,  // for each control group, by a path such as /a/b
}

pub fn World.measure(self, arguments: Str) -> CommandResult {
  for path, weight in @weights { write_file("/sys/fs/cgroup{path}/cpu.weight", "{weight}\n") }
  fake_proc.measure(@processes, arguments)
}

// Runs the advice's commands. `targets` are the processes that they may be aimed at.
pub fn World.follow(edit self, advice: Str, targets: [Int]) {
  for call in kernel_calls(advice) {
    match call {
      :renice(thread, nice) => @renice(thread, nice, targets)
      :set_session(process, nice) => @set_session(process, nice, targets)
      :write(file, weight) => @set_weight(file, weight, targets)
    }
  }
}

fn World.renice(edit self, thread: Int, nice: Int, targets: [Int]) {
  edit process = @processes.first_where(each => each.id <= thread < each.id + each.nices.size)
    else panic("there's no thread {thread}")
  expect targets.has(process.id) and process.policy is :other | :batch
  expect process.nices[thread - process.id] < nice <= 19
  process.nices[thread - process.id] = nice
}

fn World.set_session(edit self, id: Int, nice: Int, targets: [Int]) {
  session = @processes.first_where(each => each.id == id)?.session else panic("no process {id}")
  expect session != 0 and @processes.any(each => each.session == session and targets.has(each.id))
  for edit process in @processes {
    if process.session != session { continue }
    expect process.session_nice < nice and 0 <= nice <= 19
    process.session_nice = nice
  }
}

fn World.set_weight(edit self, file: Str, weight: Int, targets: [Int]) {
  path = file.strip_prefix("/sys/fs/cgroup")?.strip_suffix("/cpu.weight")
    else panic("{file} isn't a file that was read")
  expect @processes.any(each => "{each.cgroup}/".starts_with("0::{path}/") and targets.has(each.id))
  expect 1 <= weight < @weights[path]
  @weights[path] = weight
}

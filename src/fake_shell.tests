// Runs printed commands on a fake machine, as a shell and the kernel would. It shares no code with
// the program, and fails the test at a command that does anything but lower the given work.
import shlex
import server/scenarios { CommandResult, write_file }
import ./fake_proc { Running }

pub data World {
  processes: List<Running>,
  weights: Map<Text, Int>,  // for each control group, by a path such as /a/b
}

pub fn World.measure(self, arguments: Str) -> CommandResult {
  for path, weight in @weights { write_file("/sys/fs/cgroup{path}/cpu.weight", "{weight}\n") }
  fake_proc.measure(@processes, arguments)
}

// Runs each line that's indented as a command. `targets` are the processes that it may be aimed at.
pub fn World.follow(edit self, advice: Str, targets: [Int]) {
  for line in advice.lines() {
    if not line.starts_with("    ") { continue }

    words = shlex.split(line, skip_comments: true) else panic("a quote is left open in {line}")
    match words {
      [] | ["sleep", "0.2"] => {}
      ["renice", nice, "-p", _, ..] => for id in words[3..] {
        @renice(number(id), number(nice), targets)
      }
      ["echo", value, ">", file] => match file.split('/').list() {
        ["", "proc", id, "autogroup"] => @set_session(number(id), number(value), targets)
        else => @set_weight(file, number(value), targets)
      }
      else => panic("{line} isn't a command that was expected")
    }
  }
}

fn number(word: Str) -> Int { word.to_int() else panic("{word} isn't a number") }

fn World.renice(edit self, thread: Int, nice: Int, targets: [Int]) {
  edit process = @processes.first_where(each => each.id <= thread < each.id + each.nices.size)
    else panic("there's no thread {thread}")
  expect targets.has(process.id) and process.policy is :other | :batch
  expect process.nices[thread - process.id] < nice <= 19
  process.nices[thread - process.id] = nice
}

fn World.set_session(edit self, id: Int, nice: Int, targets: [Int]) {
  session = @processes.first_where(each => each.id == id)?.session else panic("no process {id}")
  expect session != 0 and @processes.any(each => each.session == session and targets.has(each.id))
  for edit process in @processes {
    if process.session != session { continue }
    expect process.session_nice < nice and 0 <= nice <= 19
    process.session_nice = nice
  }
}

fn World.set_weight(edit self, file: Str, weight: Int, targets: [Int]) {
  path = file.strip_prefix("/sys/fs/cgroup")?.strip_suffix("/cpu.weight")
    else panic("{file} isn't a file that was read")
  expect @processes.any(each => "{each.cgroup}/".starts_with("0::{path}/") and targets.has(each.id))
  expect 1 <= weight < @weights[path]
  @weights[path] = weight
}

// Reads printed commands as a shell would. It shares no code with the program.
import shlex

// What a command asks of the kernel.
pub type KernelCall =
  | renice(thread: Int, nice: Int)
  | set_session(process: Int, nice: Int)
  | write(file: Text, value: Int)

// Takes each line that's indented as a command, and fails the test at one that isn't expected.
pub fn kernel_calls(advice: Str) -> List<KernelCall> {
  var calls = List<KernelCall>()
  for line in advice.lines().filter(line => line.starts_with("    ")) {
    words = shlex.split(line, skip_comments: true) else panic("a quote is left open in {line}")
    match words {
      [] | ["sleep", "0.2"] => {}
      ["renice", nice, "-p", _, ..] => for id in words[3..] {
        calls.push(:renice(number(id), number(nice)))
      }
      ["echo", value, ">", file] => match file.split('/').list() {
        ["", "proc", id, "autogroup"] => calls.push(:set_session(number(id), number(value)))
        else => calls.push(:write(file, number(value)))
      }
      else => panic("{line} isn't a command that was expected")
    }
  }

  calls
}

fn number(word: Str) -> Int { word.to_int() else panic("{word} isn't a number") }

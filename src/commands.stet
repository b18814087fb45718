// Turns changes into the shell commands that make them.
import shlex
import system
import ./changes { Change, can_renice, only_lowers }
import ./machine { Machine }
import ./priority { GroupPriority, Nice, highest_nice, lowest_nice }

// What one line for the shell can set. A change may take several.
pub type Command =
  | renice(job: Size, threads: List<Size>, nice: Nice)
  | regroup(group: Size, priority: GroupPriority)

// Says of a command what `only_lowers` does of a change.
pub spec fn lowers(machine: Machine, command: Command) -> Bool {
  match command {
    :renice(job, threads, nice) => only_lowers(machine, :renice(job, threads, nice))
    :regroup(group, lowered) => only_lowers(machine, :regroup(group, lowered))
  }
}

// Says that a command is part of a change, and sets the values that its prediction was made with.
spec fn is_as_predicted(machine: Machine, change: Change, command: Command) -> Bool {
  match change {
    :renice(job, threads, nice) => command == :renice(job, threads, nice)
    :regroup(group, lowered) => command == :regroup(group, lowered)
    :shift(job, steps) => moves_by(machine, command, job, steps)
    :level(job) => moves_by(machine, command, job, 0)
  }
}

spec fn moves_by(machine: Machine, command: Command, job: Size, steps: Size) -> Bool {
  command is :renice(reniced, threads, nice)
    and reniced == job
    and every at in threads { nice == machine.threads[at].later_nice(steps) }
}

// Returns the commands that make a change hold from now on.
pub fn lasting(machine: Machine, change: Change) -> List<Command> {
  claim if only_lowers(machine, change) {
    every command in result { lowers(machine, command) }
  }

  claim every command in result { is_as_predicted(machine, change, command) }
  claim if change is :renice(_, _, _) | :regroup(_, _) { result.size == 1 }

  match change {
    :renice(job, threads, nice) => [:renice(job, threads, nice)]
    :regroup(group, lowered) => [:regroup(group, lowered)]
    :shift(job, steps) => renices(machine, job, steps, leads_to_frames: true)
    :level(_) => []
  }
}

// Returns the commands that only set the current frame to match. Their threads may end at any time,
// and the lasting commands don't depend on them.
pub fn for_current_frame(machine: Machine, change: Change) -> List<Command> {
  claim every command in result { lowers(machine, command) }
  claim every command in result { is_as_predicted(machine, change, command) }

  match change {
    :renice(_, _, _) | :regroup(_, _) => []
    :shift(job, steps) => renices(machine, job, steps, leads_to_frames: false)
    // A long frame may start short ones, but it will end all the same.
    :level(job) => renices(machine, job, 0, leads_to_frames: true)
      + renices(machine, job, 0, leads_to_frames: false)
  }
}

// Returns the renices that give a job's threads their later values after a shift. They're either
// for the threads that lead to frames, or for the rest.
fn renices(machine: Machine, job: Size, steps: Size, leads_to_frames: Bool) -> List<Command> {
  claim every command in result {
    command is :renice(reniced, _, _) and reniced == job and lowers(machine, command)
  }

  // A thread is only given the value that the prediction was made with.
  claim every command in result {
    if command is :renice(_, threads, nice) {
      every at in threads { nice == machine.threads[at].later_nice(steps) }
    }
  }

  var found = List<Command>()
  for nice in highest_nice + 1..=lowest_nice {
    threads = List.filled_by(machine.threads.size, at => Size(at)).filter(at => {
      thread = machine.threads[at]
      thread.job == job
        and thread.leads_to_frames == leads_to_frames
        and thread.later_nice(steps) == nice
        and can_renice(thread, nice)
    })

    if not threads.is_empty() { found.push(:renice(job, threads, nice)) }
  }

  found
}

// Nice belongs to each thread, so renice needs every thread's ID. Given only the process's, it
// changes only the first thread.
pub fn text(machine: Machine, command: Command) -> Text {
  // renice is given the new value, and then the IDs of the command's threads and no others.
  claim if command is :renice(_, threads, nice) {
    result.bytes
      == "renice ".bytes
        + signed_decimal(nice)
        + " -p".bytes
        + threads
          .flat_map(at => machine.threads[at].ids)
          .flat_map(id => " ".bytes + signed_decimal(id))
  }

  // A group's new value is written to its own file.
  claim if command is :regroup(group, lowered) {
    result.bytes
      == "echo ".bytes
        + signed_decimal(lowered.value())
        + " > ".bytes
        + shell_word(machine.groups[group].file).bytes
  }

  match command {
    :renice(_, threads, nice) => {
      var line = "renice {nice} -p"
      for id in threads.flat_map(at => copy machine.threads[at].ids[..]) { line.add(" {id}") }
      line
    }
    :regroup(group, lowered) => "echo {lowered.value()} > {shell_word(machine.groups[group].file)}"
  }
}

// Spells a path so that a shell reads exactly that path, and a terminal can safely show it.
// Replacing its control characters would name another group, whose priority may be lower already.
fn shell_word(path: Str) -> Text {
  if not path.chars.any(char => char.is_unsafe_to_print()) { return shlex.quote(path) }

  var escaped = ""
  for byte in system.raw_name_bytes(path) {
    if byte is 'a'..='z' | 'A'..='Z' | '0'..='9' | '/' | '.' {
      escaped.push(byte)
    } else {
      escaped.add("\\{Int(byte).to_radix(8, width: 3)}")
    }
  }

  "\"$(printf '{escaped}')\""
}

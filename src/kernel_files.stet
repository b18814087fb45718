// Reads the kernel's files, which come and go with the processes that they describe.
import io
import system

// A file whose text isn't in the format that Linux documents.
pub data Malformed { path: Text }

// A call that races with a thread's end gives ESRCH, which has no reason of its own. The next may
// race with the end of its process, and by the third the file is plainly missing.
const attempts = 3

// Returns none if what the call names doesn't exist, is hidden from this user, or went away.
fn unless_gone<T: Owned>(call: fn() -> T fails io.Error) -> T? {
  var failures = 0
  loop {
    answer = call() catch e {
      if e.reason is :missing | :denied { return none }
      failures += 1
      if failures == attempts { fail e }
      continue
    }

    return answer
  }
}

pub fn exists(path: Path) -> Bool { unless_gone(() => io.exists(path)) else false }

// Returns none if the file has gone or is hidden.
pub fn read(path: Path) -> Text? {
  contents = try unless_gone(() => io.read(path))

  // A name can be any bytes, and a control group's has to lead back to its folder.
  system.decode_file_name(contents)
}

pub fn read_as<T: Owned>(path: Path, parse: fn(Str) -> T?) -> T? {
  text = try read(path)
  parsed = parse(text) else fail Malformed { path: "{path}" }
  parsed
}

// Returns the process or thread IDs that a folder lists, or nothing if it has gone or is hidden.
pub fn list_ids(folder: Path) -> List<Int> {
  names = unless_gone(() => io.list_names(folder)) else return []
  names.filter_map(name => name.to_int()).sorted()
}

// Reads the kernel's files, which come and go with the processes that they describe.
import io
import system

// A file whose text isn't in the format that Linux documents.
pub data Malformed { path: Text }

// Returns none if the file doesn't exist, is hidden from this user, or went away during the read.
pub fn read(path: Path) -> Text? {
  contents = io.read(path) catch e {
    // A thread that ends while its file is open gives ESRCH, which has no reason of its own.
    if e.reason is :missing | :denied or not io.exists(path) { return none }
    fail e
  }

  // A name can be any bytes, and a control group's has to lead back to its folder.
  system.decode_file_name(contents)
}

pub fn read_as<T: Owned>(path: Path, parse: fn(Str) -> T?) -> T? {
  text = try read(path)
  parsed = parse(text) else fail Malformed { path: "{path}" }
  parsed
}

// Returns the process or thread IDs that a folder lists, or nothing if it has gone or is hidden.
pub fn list_ids(folder: Path) -> List<Int> {
  names = io.list_names(folder) catch e {
    if e.reason is :missing | :denied or not io.exists(folder) { return [] }
    fail e
  }

  names.filter_map(name => name.to_int()).sorted()
}

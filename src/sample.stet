// Reads the counters of every thread on the machine, since any of them may compete with the jobs.
import unix
import ./kernel_files { list_ids, read_as }
import ./procfs { Census, Nanos, Stat, Status, Times }

// A large machine takes a while to read, so each reading has its own time.
pub data ProcessReading { at: Nanos, stat: Stat }
pub data ThreadReading { at: Nanos, process: Int, stat: Stat, times: Times, status: Status }

pub data Sample {
  at: Nanos,
  stolen_ticks: Map<Int, Size>,  // for each online processor
  processes: Map<Int, ProcessReading>,
  threads: Map<Int, ThreadReading>,
}

// /proc isn't mounted, or the kernel doesn't count each thread's time.
pub type NoStatistics {}

// Leaves out this program, which sleeps between its samples.
pub fn Sample.read() -> Sample {
  if read_as("/proc/self/schedstat", procfs.parse_schedstat) is none { fail NoStatistics {} }

  stolen_ticks = read_as("/proc/stat", procfs.parse_stolen_ticks) else fail NoStatistics {}
  var sample = Sample { at: now(), stolen_ticks, processes: Map(), threads: Map() }
  own_id = Process.pid()

  // A child's time moves to its parent when it's waited for, so these are read close together.
  for process in list_ids("/proc") {
    if process == own_id { continue }
    stat = read_as("/proc/{process}/stat", procfs.parse_stat) else continue
    sample.processes[process] = ProcessReading { at: now(), stat }
  }

  for process in sample.processes.keys() {
    for id in list_ids("/proc/{process}/task") {
      if read_thread(process, id) is some(reading) { sample.threads[id] = reading }
    }
  }

  sample
}

// Returns none if the thread has ended.
pub fn read_thread(process: Int, id: Int) -> ThreadReading? {
  folder: Path = "/proc/{process}/task/{id}"
  stat = try read_as("{folder}/stat", procfs.parse_stat)
  if stat.has_exited { return none }

  status = try read_as("{folder}/status", procfs.parse_status)
  times = try read_times(process, id)
  ThreadReading { at: now(), process, stat, times, status }
}

pub fn read_times(process: Int, id: Int) -> Times? {
  read_as("/proc/{process}/task/{id}/schedstat", procfs.parse_schedstat)
}

pub fn read_census() -> Census? { read_as("/proc/loadavg", procfs.parse_census) }

pub fn now() -> Nanos { Process.read_clock(:since_boot) }

// A process outlives its first thread if it has others.
pub fn Sample.is_running(self, process: Int) -> Bool {
  @threads.any((_, thread) => thread.process == process)
}

// Returns the processes that were there from one sample to the other.
pub fn lasting_processes(before: Sample, after: Sample) -> Set<Int> {
  var lasting = Set.of(after.threads.map((_, thread) => thread.process))
  lasting.retain(process => {
    before.processes.get(process) is some(earlier)
      and after.processes.get(process)?.stat.started == earlier.stat.started
  })

  lasting
}

// Returns the position in `jobs` of the process itself, or else of its nearest ancestor there.
pub fn Sample.job_of(self, process: Int, jobs: [Int]) -> Size? {
  var current = process

  // An ID that's reused during the reading could make a cycle of parents.
  for _ in 0..@processes.size {
    if jobs.find(current) is some(position) { return position }
    current = (try @processes.get(current)).stat.parent
  }

  none
}

// Returns a process and its ancestors, as far as the first that's in `jobs`.
pub fn Sample.lineage(self, process: Int, jobs: [Int]) -> List<Int> {
  var lineage: List<Int> = [process], current = process
  while not jobs.has(current) and lineage.size < @processes.size {
    current = @processes.get(current)?.stat.parent else break
    lineage.push(current)
  }

  lineage
}

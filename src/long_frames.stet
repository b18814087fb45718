// Works out what will take the place of a job's lasting processes, if it works frame by frame.
//
// Any of them but the job's own may be a long frame. The next would start from its parent's nice
// value, and a member may have reniced either of the two since this one began.
import ./additions { predates_renice }
import ./frames { Visit }
import ./machine { Frame, Parent, Thread }
import ./priority { Nice, lowest_nice }
import ./sample { Sample }

pub type LongFrames {
  after: read Sample,
  roots: [Int],
  started: Map<Int, Set<Program>>,  // by each starter of busy frames
  sources: Map<Int, Nice>,  // for each lasting process, the nice value that its work comes from
}

// The name of some busy frames, and their nice value if their starter stays as it is.
data Program { name: Text, nice: Nice }

// `visits` are those of the jobs that work frame by frame.
pub fn LongFrames.new(after: Sample, roots: [Int], visits: [Visit]) -> LongFrames {
  var started = Map<Int, Set<Program>>()
  for visit in visits {
    some(frame) = visit.frame else continue
    if not visit.is_busy or visit.life.is_brief() { continue }
    program = Program { name: visit.life.latest.stat.name, nice: frame.nice() }

    started.get_or_insert(frame.starter.process, Set()).add(program)
  }

  // `renice -p` only sets a process's first thread. That's taken to be the one that starts its
  // frames, unless they're all less nice. Any other process goes by its least nice thread.
  var scripts = Set.of(started.keys().flat_map(starter => after.lineage(starter, roots)))
  scripts.retain(process => {
    programs = started.get(process) else return true
    programs.any(program => program.nice >= after.processes[process].stat.nice)
  })

  passing = Set.of(visits.map(visit => visit.life.id))
  var sources =
    Map.of_pairs(after.processes.map((process, reading) => (process, reading.stat.nice)))
  for id, reading in after.threads {
    if passing.has(id) or scripts.has(reading.process) or reading.stat.policy is not :normal {
      continue
    }

    if edit sources.get(reading.process) is some(source) { source = min(source, reading.stat.nice) }
  }

  LongFrames { after, roots, started, sources }
}

// Takes a thread that started or ended, and allows for its starter being a long frame.
pub fn LongFrames.passing(self, take thread: Thread) -> Thread {
  :frame(frame) = thread.origin else return thread
  starter = frame.starter.process
  thread.origin = :frame(Frame { ..frame, base: min(frame.base + @lag(starter), lowest_nice) })
  thread.lowered_from = @lowered_from(starter)
  thread
}

// Takes a thread that was there throughout, and allows for its being part of a long frame.
pub fn LongFrames.lasting(self, id: Int, take thread: Thread, is_busy: Bool) -> Thread {
  process = @after.threads[id].process
  source = @sources.get(process) else return thread

  // Any of a starter's other sleeping threads may be what starts its frames, so they keep in step.
  own = if id == process {
    source
  } else if is_busy or not @started.has(process) {
    max(thread.nice, source)
  } else {
    thread.nice
  }

  // A thread that's busy is no less part of the job for having been reniced.
  base = min(own + @lag(process), lowest_nice)
  thread.origin = :lasting(if is_busy { max(base, thread.nice) } else { base })
  thread
}

// Returns a process and its ancestors in the job, apart from one that ended as it was read.
fn LongFrames.lineage(self, process: Int) -> List<Int> {
  @after.lineage(process, @roots).filter(each => @sources.has(each))
}

// Returns how much nicer than a process the next one in its place would be.
fn LongFrames.lag(self, process: Int) -> Int {
  lineage = @lineage(process).reversed()
  var later = @sources[lineage[0]]
  for at in 1..lineage.size { later = @later_nice(lineage[at], lineage[at - 1], later) }
  later - @sources[process]
}

fn LongFrames.later_nice(self, process: Int, parent: Int, later_parent: Nice) -> Nice {
  nice = @sources[process]
  name = @after.processes[process].stat.name
  sibling = @started.get(parent)?.keys().first_where(program => {
    program.name == name and predates_renice(program.nice - nice, @sources[parent])
  })

  // It was probably reniced along with its script, and only a wrapper between them was missed.
  if sibling is none and nice == later_parent { return nice }

  added = max((sibling?.nice else nice) - @sources[parent], 0)
  min(later_parent + added, lowest_nice)
}

// Returns the nearest of a process's ancestors that's less nice than it.
fn LongFrames.lowered_from(self, process: Int) -> Frozen<Parent>? {
  parent = try @lineage(process).first_where(each => @sources[each] < @sources[process])
  name = @after.processes[parent].stat.name
  Frozen.of(Parent { process: parent, name, nice: @sources[parent] })
}

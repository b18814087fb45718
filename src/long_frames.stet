// Guesses the bases that later frames will start from, and finds the threads to warn about.
//
// Any of a job's lasting processes but its own may be a long frame. The next would start from its
// parent's nice value, and a member may have reniced either of the two since this one began.
import ./additions { predates_renice }
import ./frames { Visit }
import ./machine { Frame, Origin, Parent }
import ./priority { Nice, lowest_nice }
import ./sample { Sample, ThreadReading }

pub type LongFrames {
  after: read Sample,
  roots: [Int],
  programs: Map<Int, Set<Program>>,  // those that each starter of busy frames starts
  current_bases: Map<Int, Nice>,     // the nice value that each process's work comes from now
}

// The name of some busy frames, and their nice value if their starter stays as it is.
data Program { name: Text, nice: Nice }

// `visits` are those of the work that goes frame by frame.
pub fn LongFrames.new(after: Sample, roots: [Int], visits: [Visit]) -> LongFrames {
  from after, roots

  programs = programs_by_starter(visits)
  LongFrames {
    after,
    roots,
    programs,
    current_bases: current_bases(after, roots, visits, programs),
  }
}

fn programs_by_starter(visits: [Visit]) -> Map<Int, Set<Program>> {
  var programs = Map<Int, Set<Program>>()
  for visit in visits {
    some(frame) = visit.frame else continue
    if not visit.is_busy or visit.life.is_brief() { continue }
    program = Program { name: visit.life.latest.stat.name, nice: frame.nice() }
    programs.get_or_insert(frame.starter.process, Set()).add(program)
  }

  programs
}

// `renice -p` only sets a process's first thread. That's taken to be the one that starts its
// frames, unless they're all less nice. Any other process goes by its least nice thread.
fn current_bases(
  after: Sample,
  roots: [Int],
  visits: [Visit],
  programs: Map<Int, Set<Program>>,
) -> Map<Int, Nice> {
  var scripts = Set.of(programs.keys().flat_map(starter => after.lineage(starter, roots)))
  scripts.retain(process => {
    started = programs.get(process) else return true
    started.any(program => program.nice >= after.processes[process].stat.nice)
  })

  passing = Set.of(visits.map(visit => visit.life.id))
  var bases = Map.of_pairs(after.processes.map((process, reading) => (process, reading.stat.nice)))
  for id, reading in after.threads {
    if passing.has(id) or scripts.has(reading.process) or reading.stat.policy is not :normal {
      continue
    }

    if edit bases.get(reading.process) is some(base) { base = min(base, reading.stat.nice) }
  }

  bases
}

// Takes a frame as its starter is now, and allows for that starter being a long frame itself.
pub fn LongFrames.frame_origin(self, frame: Frame) -> Origin {
  :frame(Frame { ..frame, base: @caught_up(frame.base, frame.starter.process) })
}

// Takes a thread that was there throughout, in a job that works frame by frame.
pub fn LongFrames.lasting_origin(self, id: Int, reading: ThreadReading, is_busy: Bool) -> Origin {
  process = reading.process
  nice = reading.stat.nice

  // Any of a starter's other sleeping threads may be what starts its frames, so they keep in step.
  current_base = if id == process {
    @current_bases[process]
  } else if is_busy or not @programs.has(process) {
    max(nice, @current_bases[process])
  } else {
    nice
  }

  // A thread that's busy is no less part of the job for having been reniced.
  base = @caught_up(current_base, process)
  :lasting(if is_busy { max(base, nice) } else { base })
}

// Takes a base in a process, and adds the steps by which the next process in its place will be
// nicer. Those come from renices of its ancestors that it missed.
fn LongFrames.caught_up(self, base: Nice, process: Int) -> Nice {
  lineage = @lineage(process).reversed()
  var next = @current_bases[lineage[0]]
  for at in 1..lineage.size { next = @next_base(lineage[at], lineage[at - 1], next) }
  min(base + next - @current_bases[process], lowest_nice)
}

// Returns the base of the next process in this one's place, given that of its parent by then.
fn LongFrames.next_base(self, process: Int, parent: Int, parents_next: Nice) -> Nice {
  base = @current_bases[process]
  name = @after.processes[process].stat.name
  sibling = @programs.get(parent)?.keys().first_where(program => {
    program.name == name and predates_renice(program.nice - base, @current_bases[parent])
  })

  // It was probably reniced along with its script, and only a wrapper between them was missed.
  if sibling is none and base == parents_next { return base }

  added = max((sibling?.nice else base) - @current_bases[parent], 0)
  min(parents_next + added, lowest_nice)
}

// Returns a process and its ancestors in the job, apart from one that ended as it was read.
fn LongFrames.lineage(self, process: Int) -> List<Int> {
  @after.lineage(process, @roots).filter(each => @current_bases.has(each))
}

// Returns the less nice process that a job's thread comes from, if there is one. The thread may
// then be part of a long frame, whose value the next won't have.
pub fn LongFrames.lowered_from(self, reading: ThreadReading, job: Size, origin: Origin) -> Parent? {
  // A short frame is seen to start, so only its starter is in doubt.
  if origin is :frame(frame) { return @less_nice_ancestor(frame.starter.process) }

  process = reading.stat.parent
  parent = (try @after.processes.get(process)).stat
  if reading.stat.nice <= parent.nice or @after.job_of(process, @roots) != job { return none }

  Parent { process, name: parent.name, nice: parent.nice }
}

fn LongFrames.less_nice_ancestor(self, process: Int) -> Parent? {
  base = @current_bases[process]
  nearest = try @lineage(process).first_where(each => @current_bases[each] < base)
  name = @after.processes[nearest].stat.name
  Parent { process: nearest, name, nice: @current_bases[nearest] }
}

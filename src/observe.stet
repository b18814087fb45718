// Watches the real machine for a while, and describes it for the model.
import ./fair { Share }
import ./frames { Visit }
import ./groups { Catalog }
import ./lives { Stretch, in_millis }
import ./long_frames { LongFrames }
import ./machine {
  Doubt, Frame, Group, Job, Machine, Origin, Outlook, Thread, clear_excess, noticeable,
}
import ./sample { Sample, ThreadReading }
import ./steps
import ./timeline { Pattern, Span, Stint, Timeline }
import ./turnover
import ./usage { Usage }
import ./watch { Watch }
import ./waits

pub type ObserveError = no_such_process(Int) | job_ended(Int) | interrupted

// `roots` are the process IDs of the jobs.
pub fn observe(roots: [Int], duration: Duration) -> Machine {
  before = Sample.read()
  for root in roots {
    if not before.is_running(root) { fail ObserveError.no_such_process(root) }
  }

  var watch = Watch.begin(before, roots)
  if not watch.run(duration) { fail ObserveError.interrupted }

  var after = Sample.read()
  watch.finish(edit after)
  lasting = sample.lasting_processes(before, after)
  for root in roots {
    if not lasting.has(root) { fail ObserveError.job_ended(root) }
  }

  Measurement(roots, before, after, watch).machine()
}

type Measurement {
  roots: [Int],
  before: read Sample,
  after: read Sample,
  watch: read Watch,
  whole: Span,
  usages: Map<Int, Usage>,  // over the whole measurement, for each thread that was there at its end
  lasting: Set<Int>,        // the processes that were there throughout
  visits: List<Visit>,      // only those of work that goes frame by frame
  framed: Set<Size>,        // the jobs that work frame by frame
  starters: Set<Int>,       // of those visits
  leading: Set<Int>,        // the starters and their ancestors
  long_frames: LongFrames,
}

fn Measurement.new(roots: [Int], before: Sample, after: Sample, watch: Watch) -> Measurement {
  whole = Span { from: in_millis(before.at), to: in_millis(after.at) }
  usages = whole_usages(roots, before, after, watch)
  var has_steady_work = Set<Size?>()
  for id, reading in after.threads {
    if not watch.live[id].is_new and usages[id].want >= noticeable {
      has_steady_work.add(after.job_of(reading.process, roots))
    }
  }

  var visits = List<Visit>()
  seen = frames.visits(watch.ended + watch.live.values(), before, after, roots, whole)
  for job, own in seen.group_by(visit => visit.job) {
    if not frames.are_frames(own, has_steady_work.has(job), whole) { continue }

    // Other work gets no advice, so nothing more needs to be known of it.
    visits.append(if job is none { own } else { frames.describe(own, watch.live, after) })
  }

  starters = Set.of(visits.filter_map(visit => visit.starter))
  leading = Set.of(starters.keys().flat_map(starter => after.lineage(starter, roots)))
  framed = Set.of(visits.filter_map(visit => visit.job))
  long_frames = LongFrames(after, roots, visits)
  lasting = sample.lasting_processes(before, after)
  Measurement {
    roots,
    before,
    after,
    watch,
    whole,
    usages,
    lasting,
    visits,
    framed,
    starters,
    leading,
    long_frames,
  }
}

fn whole_usages(roots: [Int], before: Sample, after: Sample, watch: Watch) -> Map<Int, Usage> {
  var usages =
    Map.of_pairs(after.threads.map((id, reading) => { (id, usage.of_thread(before, id, reading)) }))

  lasting = usages.keys().filter(id => not watch.live[id].is_new)
  for _, ids in lasting.group_by(id => after.job_of(after.threads[id].process, roots)) {
    together = waits.least_wants(ids.map(id => watch.live[id].waits))
    for at, id in ids {
      usages[id] = usages[id].wanting(max(together[at], watch.live[id].waits.least_want()))
    }
  }

  usages
}

fn Measurement.machine(self) -> Machine {
  var catalog = Catalog.open()
  var stints = @stints(edit catalog)
  groups = @groups(edit catalog, stints)
  timeline.reuse_groups(edit stints, session_kinds(groups, catalog.gone))
  Timeline { threads, phases } = Timeline(stints, @whole)
  jobs = List.filled_by(@roots.size, position => {
    process = @roots[position]
    is_there = threads.any(thread => thread.job == position and thread.ids.size > 0)
    if not is_there { fail ObserveError.job_ended(process) }

    name = @after.processes[process].stat.name
    Spent { measured, missed } = @spent(position)
    Job { process, name, measured, missed }
  })

  modeled = Machine.new(usage.processors(@before, @after), jobs, groups, threads, phases)
  Machine { ..modeled, other_missed: @spent(none).missed, outlooks: @outlooks(modeled, stints) }
}

fn Measurement.outlooks(self, modeled: Machine, stints: [Stint]) -> List<Outlook> {
  var outlooks = List<Outlook>()
  for job in 0..@roots.size {
    for window in steps.other_mixes(@visits.filter(visit => visit.job == job), @whole) {
      ahead = stints.filter_map(stint => {
        if stint.thread.job != job { return some(stint) }
        Stint { ..stint, span: try stint.span.magnified(window, @whole) }
      })

      outlooks.push(@outlook(:steps(job), modeled, ahead))
    }
  }

  if turnover.settled(stints, @whole) is some(ahead) {
    outlooks.push(@outlook(:turnover, modeled, ahead))
  }

  outlooks
}

fn Measurement.outlook(self, doubt: Doubt, modeled: Machine, stints: [Stint]) -> Outlook {
  Timeline { threads, phases } = Timeline(stints, @whole)
  ahead = Machine.new(modeled.processors, modeled.jobs, modeled.groups, threads, phases)
  Outlook { doubt, machine: Frozen.of(ahead) }
}

data Spent { measured: Share, missed: Share }

fn Measurement.spent(self, job: Size?) -> Spent {
  var seen = 0, estimated = 0
  for visit in @visits {
    if visit.job != job or visit.life.ending is none { continue }
    seen += lives.average(visit.life.stretches, @whole).used
    estimated += lives.average(visit.stretches, @whole).used
  }

  measured = usage.of_job(@before, @after, @roots, job, by_ended: seen)
  followed = usage.of_remaining_threads(@before, @after, @roots, job) + estimated
  Spent { measured, missed: clear_excess(measured, followed) }
}

// Returns all of the jobs' threads, and any others that wanted some time.
fn Measurement.stints(self, edit catalog: Catalog) -> List<Stint> {
  var unplaced = Map<Int, Visit>(), gone = List<Visit>()
  for visit in @visits {
    if visit.life.ending is none { unplaced[visit.life.id] = visit } else { gone.push(visit) }
  }

  var stints = List<Stint>()
  for id in @ids_in_locating_order() {
    stints.append(@remaining_stints(id, unplaced.get(id), edit catalog) else continue)
    _ = unplaced.swap_remove(id)
  }

  // Some may have ended as the second sample was read.
  for visit in gone + unplaced.values() { stints.append(@ended_stints(visit, edit catalog)) }

  stints
}

// A session's file is that of the first process that's located in it. A job's root is the best one,
// since the others may soon end, or belong to another user. A starter is the next best.
fn Measurement.ids_in_locating_order(self) -> List<Int> {
  @after.threads.keys().sorted_by(id => {
    process = @after.threads[id].process
    is_other_work = @after.job_of(process, @roots) is none
    (not @roots.has(process), is_other_work, not @leading.has(process), not @lasting.has(process))
  })
}

// Takes a thread of the second sample. Returns none if it's idle other work, or has ended since.
fn Measurement.remaining_stints(
  self,
  id: Int,
  visit: Visit?,
  edit catalog: Catalog,
) -> List<Stint>? {
  reading = @after.threads[id]
  job = @after.job_of(reading.process, @roots)
  activity = @activity(id, visit)
  if job is none and activity.stretches.all(stretch => stretch.usage.want == 0) { return none }

  groups = try catalog.locate(id, reading)
  thread = @sleeping_thread([id], reading, job, groups, @origin(id, job, visit?.frame))
  @stints_of(thread, activity)
}

fn Measurement.ended_stints(self, visit: Visit, edit catalog: Catalog) -> List<Stint> {
  seen_in = visit.life.groups else return []
  groups = seen_in.map(group => catalog.adopt(@watch.catalog, group))
  origin = visit.frame.map(frame => @long_frames.frame_origin(frame)) else Origin.steady
  thread = @sleeping_thread([], visit.life.latest, visit.job, groups, origin)
  @stints_of(thread, Activity { stretches: visit.stretches, source: visit.starter })
}

// What the model takes a thread to have wanted, and when. The source and pattern are its stints'.
data Activity { stretches: List<Stretch>, source: Int?, pattern: Pattern = :even }

// Takes a thread that was there at the end.
fn Measurement.activity(self, id: Int, visit: Visit?) -> Activity {
  process = @after.threads[id].process
  if visit is some(seen) {
    return Activity { stretches: seen.stretches, source: seen.starter else process }
  }

  // A starter may do its own work between the frames.
  life = @watch.live[id]
  if @starters.has(process) and lives.is_busy(@usages[id]) {
    return Activity { stretches: life.stretches, source: process }
  }

  // Any other thread is modeled by its average.
  pattern: Pattern = if life.is_new or life.stretches.size <= 1 {
    :even
  } else {
    :averaged(life.stretches_until(life.last_seen()), 2 * life.longest_unread)
  }

  Activity { stretches: [Stretch { span: @whole, usage: @usages[id] }], source: process, pattern }
}

// Takes a thread that was there at the end.
fn Measurement.origin(self, id: Int, job: Size?, frame: Frame?) -> Origin {
  if frame is some(seen) { return @long_frames.frame_origin(seen) }
  if not (job is some(position) and @framed.has(position)) { return :steady }

  @long_frames.lasting_origin(id, @after.threads[id], lives.is_busy(@usages[id]))
}

// Returns the catalog's groups, with those marked that may only be one frame's.
fn Measurement.groups(self, edit catalog: Catalog, stints: [Stint]) -> List<Group> {
  var frames_in = Map<Size, Set<Int>>()
  for visit in @visits {
    if visit.job is none { continue }
    for group in visit.life.groups else [] {
      frames_in.get_or_insert(catalog.adopt(@watch.catalog, group), Set()).add(visit.frame_id())
    }
  }

  held = groups_of(stints, thread => thread.ids.any(id => @lasting.has(@after.threads[id].process)))
  inherited = groups_of(stints, thread => thread.leads_to_frames)
  is_made = List.filled_by(
    catalog.groups.size,
    at => catalog.groups[at].is_session() and not inherited.has(at),
  )

  // Where frames make sessions, one that was there throughout is probably just a longer frame's.
  makers = Set.of(stints.filter_map(stint => {
    thread = stint.thread
    is_maker = thread.is_frame() and thread.groups.any(at => is_made[at] and not held.has(at))
    if is_maker { thread.job } else { none }
  }))

  of_makers = groups_of(stints, thread => thread.job is some(job) and makers.has(job))
  List.filled_by(catalog.groups.size, at => {
    group = catalog.groups[at]
    if is_made[at] and of_makers.has(at) { return Group { ..group, lifetime: :frame_session } }

    // Unlike a session, a control group can be joined, so it may take one frame after another.
    is_rejoined =
      not group.is_session() and not catalog.gone.has(at) and (frames_in.get(at)?.size else 0) > 1
    Group { ..group, lifetime: if held.has(at) or is_rejoined { :lasting } else { :passing } }
  })
}

// Frames' sessions that have ended only differ in their nice values.
fn session_kinds(groups: [Group], gone: Set<Size>) -> List<Int?> {
  List.filled_by(groups.size, at => {
    if groups[at].lifetime is :frame_session and gone.has(at) {
      some(groups[at].priority.value())
    } else {
      none
    }
  })
}

// Returns the groups that hold the chosen ones among the jobs' threads.
fn groups_of(stints: [Stint], is_chosen: fn(Thread) -> Bool) -> Set<Size> {
  var groups = Set<Size>()
  for Stint { thread, .. } in stints {
    if thread.job is not none and is_chosen(thread) { groups.extend(thread.groups) }
  }

  groups
}

fn Measurement.sleeping_thread(
  self,
  take ids: List<Int>,
  reading: ThreadReading,
  job: Size?,
  take groups: List<Size>,
  take origin: Origin,
) -> Thread {
  parent = if job is some(at) { @long_frames.lowered_from(reading, at, origin) } else { none }
  leads_to_frames = job is not none and origin is not :frame(_) and @leading.has(reading.process)
  Thread {
    ids: Frozen.of(ids),
    counts: Frozen.of([1]),
    job,
    groups,
    affinity: Frozen.of(reading.status.affinity),
    policy: reading.stat.policy,
    nice: reading.stat.nice,
    want: 0,
    origin,
    lowered_from: parent.map(each => Frozen.of(each)),
    leads_to_frames,
  }
}

// Returns a stint for each stretch in which a thread wanted time. Only the last has its ID.
fn Measurement.stints_of(self, thread: Thread, activity: Activity) -> List<Stint> {
  Activity { stretches, source, pattern } = activity
  var stints = stretches.filter(stretch => stretch.usage.want > 0).map(stretch => Stint {
    thread: Thread { ..thread, ids: Frozen.of([]), want: stretch.usage.want },
    span: stretch.span.within(@whole),
    source,
    pattern,
  })

  if edit stints.last() is some(last) {
    last.thread.ids = thread.ids
  } else if thread.ids.size > 0 {
    stints.push(Stint { thread, span: @whole, pattern })
  }

  stints
}

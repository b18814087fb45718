// Follows the threads that start and end between the two samples.
//
// The time that this takes may come out of the jobs' shares, and reading every thread takes long.
// So it only looks for threads when some have started or ended, and rereads a few at a time.
import tasks
import unix
import ./groups { Catalog }
import ./kernel_files { exists, list_ids }
import ./lives { Ancestor, Life, in_millis }
import ./machine { noticeable }
import ./priority { Nice }
import ./procfs { Census, Nanos }
import ./sample { Sample, ThreadReading, now, read_thread }
import ./timeline { Millis, Span }
import ./usage

const glance_period = 20ms
const reread_period: Millis = 60

// A search for threads, or a round of rereading, is followed by a pause that's this many times as
// long as it took. So they take about 2% and 0.7% of a processor, which together is within the
// default margin. Searching gets more, since a thread that ends before it's found is lost for good.
const search_pause_ratio = 50
const reread_pause_ratio = 150

// On a crowded machine those pauses would be long enough to miss frames, so they stop at this.
const longest_pause: Millis = 150

// By then a new thread has its own nice value, session and affinity, and has begun to work or wait.
const second_look_delay: Millis = 50

// A process that has only had one thread is searched this often, which still finds any thread that
// lives for half a second.
const sweep_period: Millis = 300

// A thread that's asleep is likelier to wake, work and end if it's no older than this.
const youth: Millis = 600_000

// The threads of each kind take turns to be reread, this many in each period.
table Attention | turns: Int {
  close         | 6  // new threads, and those that start them
  awake         | 3
  dozing        | 24  // asleep, but young or in a job
  dormant       | 8
}

data Family { parent: Int, nice: Nice }

// The groups that a thread was found in, and when.
data Place { at: Millis, groups: List<Size> }

pub type Watch {
  pub readonly catalog: Catalog,  // the groups that the lives refer to
  pub readonly live: Map<Int, Life> = Map(),
  pub readonly ended: List<Life> = [],
  began: Nanos,
  families: Map<Int, Family>,
  single_threaded: Set<Int> = Set(),
  places: Map<Int, Place> = Map(),  // the latest for each process
  attention: Map<Int, Attention> = Map(),
  queues: List<Deque<Int>>,                      // one for each kind of attention
  second_looks: Deque<(Millis, Int)> = Deque(),  // when each new thread is due for one
  census: Census? = none,                        // as of the last search
  all_seen: Millis,                              // when all of `live` were last known to be there
  next_search: Millis = 0,
  next_sweep: Millis? = none,  // none if nothing has started since the last one
  next_reread: Millis = 0,
}

// `roots` are the process IDs of the jobs.
pub fn Watch.begin(before: Sample, roots: [Int]) -> Watch {
  var watch = Watch {
    catalog: Catalog.open(),
    began: before.at,
    families: Map.of_pairs(before.processes.map((process, reading) => {
      (process, Family { parent: reading.stat.parent, nice: reading.stat.nice })
    })),
    single_threaded: Set.of(before.processes.keys()),
    queues: Attention.all.map(_ => Deque<Int>()),
    all_seen: in_millis(before.at),
  }

  // The youngest are the likeliest to end soon.
  for id in before.threads.keys().sorted_by(id => -before.threads[id].stat.started) {
    watch.add_first(id, before.threads[id], roots)
  }

  watch
}

fn Watch.add_first(edit self, id: Int, reading: ThreadReading, roots: [Int]) {
  process = reading.process
  if id != process { _ = @single_threaded.swap_remove(process) }
  if reading.stat.is_runnable { _ = @locate(id, reading) }

  life = Life { ..Life(id, reading, @ancestors(process), @began), is_new: false }
  is_in_a_job = life.ancestors.any(ancestor => roots.has(ancestor.process))
  @attend(
    id,
    if reading.stat.is_runnable or life.pace >= noticeable {
      :awake
    } else if is_in_a_job or life.last_seen() - life.born <= youth {
      :dozing
    } else {
      :dormant
    },
  )

  @live[id] = life
}

// Returns false if it's interrupted.
pub fn Watch.run(edit self, duration: Duration) -> Bool {
  deadline = Clock.monotonic() + duration
  loop {
    left = deadline - Clock.monotonic()
    if left <= glance_period { return tasks.sleep(left) is :woke }
    if tasks.sleep(glance_period) is not :woke { return false }

    @search_if_due()
    @take_second_looks()
    if in_millis(now()) >= @next_reread { @reread_some() }
  }
}

// Takes the second sample, and adds to it any thread that's known but that it skipped.
pub fn Watch.finish(edit self, edit after: Sample) {
  for id in @live.keys() {
    if after.threads.has(id) { continue }
    if @reread(id) { after.threads[id] = @live[id].latest }
  }

  for process, reading in after.processes {
    @families[process] = Family { parent: reading.stat.parent, nice: reading.stat.nice }
  }

  for id, reading in after.threads {
    if @live.get(id) is some(life) and life.latest.at < reading.at { _ = @record(id, reading) }
    if not @live.has(id) {
      @live[id] = Life(id, reading, @ancestors(reading.process), @began)
    }
  }
}

fn Watch.search_if_due(edit self) {
  time = in_millis(now())
  census = sample.read_census()
  has_changed = census is none or census != @census
  if not has_changed { @all_seen = time }
  if has_changed and @next_sweep is none { @next_sweep = time + sweep_period }

  is_sweep = @next_sweep is some(due) and time >= due
  if not is_sweep and not (has_changed and time >= @next_search) { return }

  spent = Process.read_clock(:thread)
  @search(is_sweep)
  cost = Process.read_clock(:thread) - spent
  @next_search = time + min(in_millis(cost * search_pause_ratio), longest_pause)
  @census = census
  @all_seen = time
  if is_sweep { @next_sweep = none }
}

fn Watch.search(edit self, is_sweep: Bool) {
  own_id = Process.pid()
  var listed = Set<Int>(), unknown = List<(Int, Int)>()
  for process in list_ids("/proc") {
    if process == own_id { continue }
    is_skipped = not is_sweep and @single_threaded.has(process)
    ids: List<Int> = if is_skipped { [process] } else { list_ids("/proc/{process}/task") }
    if ids.size > 1 { _ = @single_threaded.swap_remove(process) }

    listed.extend(ids)
    for id in ids {
      if not @live.has(id) { unknown.push((process, id)) }
    }
  }

  // A listing can skip a thread if another ends meanwhile, so each is looked up too.
  missed_at = in_millis(now())
  for id in @live.keys() {
    if listed.has(id) { continue }
    if not exists("/proc/{@live[id].latest.process}/task/{id}") { @end(id, @all_seen, missed_at) }
  }

  var found = List<(Int, ThreadReading)>()
  for (process, id) in unknown {
    reading = read_thread(process, id) else continue
    @note_family(id, reading)
    found.push((id, reading))
  }

  // What started them may have been reniced since it was last read.
  starters = found.map(((id, reading)) => {
    if id == reading.process { reading.stat.parent } else { reading.process }
  })

  for id in Set.of(starters) {
    if @live.has(id) and @reread(id) { @attend(id, :close) }
  }

  for (id, reading) in found { @add_new(id, reading) }
}

fn Watch.add_new(edit self, id: Int, reading: ThreadReading) {
  groups = @locate(id, reading)
  @live[id] = Life { ..Life(id, reading, @ancestors(reading.process), @began), groups }
  @attend(id, :close)
  @second_looks.push_back((in_millis(reading.at) + second_look_delay, id))
}

fn Watch.take_second_looks(edit self) {
  time = in_millis(now())
  while @second_looks.first() is some((due, id)) and due <= time {
    if @live.has(id) { _ = @reread(id) }
    @second_looks.pop_front()
  }
}

fn Watch.reread_some(edit self) {
  spent = Process.read_clock(:thread)
  for attention in Attention.all {
    for id in @take_turns(attention) {
      if attention is :close | :awake {
        _ = @reread(id)
      } else if not @is_still_asleep(id) and @reread(id) {
        if @live[id].latest.stat.is_runnable or @live[id].pace >= noticeable { @attend(id, :awake) }
      }
    }
  }

  cost = Process.read_clock(:thread) - spent
  pause = in_millis(cost * reread_pause_ratio).clamp(reread_period, longest_pause)
  @next_reread = in_millis(now()) + pause
}

fn Watch.attend(edit self, id: Int, attention: Attention) {
  if @attention.get(id) == attention { return }
  @attention[id] = attention
  @queues[Int(attention)].push_back(id)
}

// Returns the threads whose turn it is, and sends them to the back of their queue.
fn Watch.take_turns(edit self, attention: Attention) -> List<Int> {
  edit queue = @queues[Int(attention)]
  var ids = List<Int>()
  while ids.size < attention.turns and queue.pop_front() is some(id) {
    if @attention.get(id) == attention { ids.push_unique(id) }
  }

  for id in ids { queue.push_back(id) }
  ids
}

// This reads one file, where `reread` reads five.
fn Watch.is_still_asleep(edit self, id: Int) -> Bool {
  edit life = @live[id]
  if life.latest.stat.is_runnable { return false }
  if sample.read_times(life.latest.process, id) != life.latest.times { return false }

  life.record(ThreadReading { ..life.latest, at: now() })
  true
}

// Returns false if the thread has ended.
fn Watch.reread(edit self, id: Int) -> Bool {
  process = @live[id].latest.process
  some(reading) = read_thread(process, id) else {
    // One that hasn't been waited for is still listed, so only its last reading showed it alive.
    @end(id, if exists("/proc/{process}/task/{id}") { 0 } else { @all_seen }, in_millis(now()))
    return false
  }

  if not @record(id, reading) { return false }

  @note_family(id, reading)
  if @locate(id, reading) is some(groups) { @live[id].groups = groups }
  true
}

// Returns false if the reading is of a later thread with the same ID.
fn Watch.record(edit self, id: Int, reading: ThreadReading) -> Bool {
  if not usage.is_same_thread(@live[id].latest, reading) {
    @end(id, 0, in_millis(now()))
    @census = none  // The next search has to find the later one.
    return false
  }

  @live[id].record(reading)
  true
}

fn Watch.end(edit self, id: Int, seen: Millis, missed: Millis) {
  var life = @live.swap_remove(id) else panic("the thread was live")
  life.ending = Span { from: max(seen, life.last_seen()), to: missed }
  if life.groups is none { life.groups = @places.get(life.latest.process)?.groups }

  _ = @attention.swap_remove(id)
  _ = @single_threaded.swap_remove(id)
  if not life.is_brief() { @ended.push(life) }
}

// A process's threads are nearly always in the same groups, so a recent look at any of them will do
// for all but the first. Those that are there at the end are each looked up then.
fn Watch.locate(edit self, id: Int, reading: ThreadReading) -> List<Size>? {
  time = in_millis(reading.at)
  if id != reading.process
      and @places.get(reading.process) is some(place)
      and time < place.at + second_look_delay {
    return place.groups
  }

  groups = try @catalog.locate(id, reading)
  @places[reading.process] = Place { at: time, groups }
  groups
}

fn Watch.note_family(edit self, id: Int, reading: ThreadReading) {
  if id != reading.process and @families.has(reading.process) { return }
  @families[reading.process] = Family { parent: reading.stat.parent, nice: reading.stat.nice }
}

fn Watch.ancestors(self, process: Int) -> List<Ancestor> {
  var ancestors = List<Ancestor>(), current = process

  // An ID that's reused during the reading could make a cycle of parents.
  while ancestors.size < @families.size and @families.get(current) is some(family) {
    ancestors.push(Ancestor { process: current, nice: family.nice })
    current = family.parent
  }

  ancestors
}

// Runs the program beside scripts that render frame by frame, under a scheduler that keeps a fake
// /proc up to date. It shares no code with the program.
import tasks
import unix
import server/scenarios { CommandResult, main_host, start_command }
import ./proc_files {
  ProcFile, ProcThread, census_file, group_sessions, machine_files, write_files,
}
import ./shell_lines { kernel_calls }

pub type FrameKind = process | threads | session  // The last is a process in a session of its own.

// The control group that a script's frames join. Only /proc shows it, and the scheduler goes by
// sessions.
pub type ControlGroup = top | one_for_all | one_each

// Times are in ticks, which are hundredths of a second.
pub data Script {
  id: Int = 100,
  parent: Int = 1,
  session: Int = 7,
  nice: Int = 0,
  adds: Int = 0,           // as with `nice -n`
  then_adds: Int? = none,  // If set, every other frame adds this instead.
  kind: FrameKind = :process,
  control_group: ControlGroup = :top,
  threads: Int = 1,
  frame: Int = 100,
  pause: Int = 0,
  relay: Int? = none,  // If set, a frame works in one new thread after another, for this long each.
  slot: Int = 0,       // Scripts with one ID are the slots of a pool.
  works_in_pauses: Bool = false,
  begins: Int = 0,   // It sleeps until this long after the studio opens.
  burst: F64 = 0.0,  // If set, its threads sleep for an instant after each turn of this much work.
}

// One thread that never sleeps or ends.
pub fn rival(session: Int, threads: Int = 1) -> Script {
  Script { id: 200, session, threads, frame: 0, pause: 1_000_000, works_in_pauses: true }
}

// A job that never sleeps or ends.
pub fn steady(id: Int, nice: Int = 0, session: Int = 7, threads: Int = 1) -> Script {
  Script { ..rival(session, threads), id, nice }
}

pub data Task {
  id: Int,
  process: Int,
  script: Int,
  session: Int,
  nice: Int,
  started: Int,
  is_frame: Bool,
  slot: Int = 0,
  cgroup: Text = "",
  is_busy: Bool = true,
  sleeps: Int = 0,
  ran: F64 = 0.0,  // in ticks
  waited: F64 = 0.0,
  owed: F64 = 0.0,     // what it will run for when its turn comes
  waiting: F64 = 0.0,  // Linux only counts a wait then.
}

pub data Studio {
  scripts: List<Script>,
  processors: Int,
  began: Int,
  now: Int,
  tasks: List<Task> = [],
  session_nices: Map<Int, Int> = Map(),
  ended_ticks: Map<Int, F64> = Map(),  // of each script's frames
  next_id: Int = 1000,
}

pub type HeadStart = Int where 1 <= it <= 300

// The scripts have been running for `head_start` ticks by the time that this returns.
pub fn Studio.open(
  take scripts: List<Script>,
  processors: Int = 1,
  head_start: Int = 37,
) -> Studio {
  group_sessions(true)
  write_files(machine_files(stolen_ticks: List.filled(processors, 0)))
  _ = tasks.sleep(20s)

  now = main_host().run_function(() => Process.read_clock(:since_boot)) / 10_000_000
  var studio = Studio { scripts, processors, began: now, now }
  for Script { id, session, nice, threads, frame, slot, .. } in copy studio.scripts {
    if slot > 0 { continue }
    for at in 0..if frame == 0 { threads } else { 1 } {
      studio.tasks.push(Task {
        id: id + at,
        process: id,
        script: id,
        session,
        nice,
        started: now,
        is_frame: false,
      })
    }
  }

  studio.pass(head_start)
  studio
}

pub fn Studio.measure(edit self, arguments: Str) -> CommandResult {
  @measure_while(arguments, (_, edit _studio) => {})
}

// `meanwhile` is called at each tick, counting from 0.
pub fn Studio.measure_while(
  edit self,
  arguments: Str,
  meanwhile: fn(Int, edit Studio),
) -> CommandResult {
  @write_proc()
  command = start_command(arguments)

  // /proc changes just before the program reads it, and it's seen to end just after it does. So
  // what it read last is what's here on return.
  _ = tasks.sleep(1ms)
  for tick in 0..10_000 {
    if command.exit_code() is some(exit_code) {
      return CommandResult { exit_code, stdout: command.stdout(), stderr: command.stderr() }
    }

    meanwhile(tick, edit self)
    _ = tasks.sleep(8ms)
    @tick()
    @write_proc()
    _ = tasks.sleep(2ms)
  }

  panic("the program ends")
}

pub fn Studio.pass(edit self, ticks: Int) {
  _ = tasks.sleep(10ms * ticks)
  for _ in 0..ticks { @tick() }
}

fn Studio.tick(edit self) {
  for script in copy @scripts { @run_script(script) }
  @schedule()
  @now += 1
}

// Returns the share of a processor that a script and its frames get over the coming ticks.
pub fn Studio.share_over(edit self, ticks: Int, script: Int) -> F64 {
  before = @ticks_of(script)
  @pass(ticks)
  (@ticks_of(script) - before) / F64(ticks)
}

// Runs the advice's commands, and returns how many threads were missing. It fails the test at a
// command that doesn't lower all that it finds.
pub fn Studio.follow(edit self, advice: Str) -> Int {
  var missing = 0
  for call in kernel_calls(advice) {
    match call {
      :renice(thread, nice) => if edit @tasks.first_where(task => task.id == thread) is some(task) {
        expect task.nice < nice <= 19
        task.nice = nice
      } else {
        missing += 1
      }
      :set_session(process, nice) => {
        // A shell that stops at the first error has to have got this far.
        expect missing == 0
        session =
          @tasks.first_where(task => task.id == process)?.session else panic("no process {process}")
        expect (@session_nices.get(session) else 0) < nice <= 19
        @session_nices[session] = nice
      }
      :write(file, _) => panic("this scheduler can't follow a change to {file}")
    }
  }

  missing
}

fn Studio.ticks_of(self, script: Int) -> F64 {
  var total = @ended_ticks.get(script) else 0.0
  for task in @tasks {
    if task.script == script { total += task.ran }
  }

  total
}

fn Studio.run_script(edit self, script: Script) {
  age = @now - @began - script.begins
  position = if age < 0 { -1 } else { age % (script.frame + script.pause) }
  if position == 0 or position == script.frame {
    for task in @tasks {
      if task.is_frame_of(script) { @ended_ticks.get_or_insert(script.id, 0.0) += task.ran }
    }

    @tasks.retain(task => not task.is_frame_of(script))
  } else if script.relay is some(leg) and position < script.frame and position % leg == 0 {
    @hand_over(script)
  }

  edit starter = @tasks.first_where(task => task.id == script.id) else panic("a script lasts")
  is_busy = script.works_in_pauses and position >= script.frame
  if starter.is_busy and not is_busy { starter.sleeps += 1 }
  starter.is_busy = is_busy
  if position != 0 or script.frame == 0 { return }

  is_odd = age / (script.frame + script.pause) % 2 == 1
  adds = if is_odd { script.then_adds else script.adds } else { script.adds }
  nice = min(starter.nice + adds, 19)
  process = if script.kind is :threads { script.id } else { @next_id }
  session = if script.kind is :session { process } else { script.session }
  cgroup = match script.control_group {
    :top => ""
    :one_for_all => "shared"
    :one_each => "{process}"
  }

  for _ in 0..script.threads {
    @tasks.push(Task {
      id: @next_id,
      process,
      script: script.id,
      session,
      nice,
      started: @now,
      is_frame: true,
      slot: script.slot,
      cgroup,
    })

    @next_id += 1
  }

  if script.relay is not none { @hand_over(script) }
}

fn Task.is_frame_of(self, script: Script) -> Bool {
  @is_frame and @script == script.id and @slot == script.slot
}

// A frame's first thread ends its worker, starts another, and sleeps.
fn Studio.hand_over(edit self, script: Script) {
  if @tasks.find_where(task => task.is_frame_of(script) and task.id != task.process) is some(at) {
    @ended_ticks.get_or_insert(script.id, 0.0) += @tasks.remove(at).ran
  }

  edit first = @tasks.first_where(task => task.is_frame_of(script)) else panic("it's in a frame")
  first.is_busy = false
  first.sleeps += 1
  @tasks.push(Task { ..first, id: @next_id, started: @now, is_busy: true, sleeps: 0 })
  @next_id += 1
}

pub fn Studio.renice(edit self, nice: Int, is_chosen: fn(Task) -> Bool) {
  for edit task in @tasks {
    if is_chosen(task) { task.nice = nice }
  }
}

pub fn Studio.nice_of(self, id: Int) -> Int {
  @tasks.first_where(task => task.id == id)?.nice else panic("there's no thread {id}")
}

fn weight(nice: Int) -> F64 { 0.8.powi(nice) }

// Divides a tick among the sessions, and then among their threads. This is only right on several
// processors if no thread's part comes to more than one while another's is less.
fn Studio.schedule(edit self) {
  var loads = Map<Int, F64>(), total = 0.0
  for task in @tasks {
    if task.is_busy { loads.get_or_insert(task.session, 0.0) += weight(task.nice) }
  }

  for session, _ in loads { total += weight(@session_nices.get(session) else 0) }
  for edit task in @tasks {
    if not task.is_busy { continue }
    part = weight(@session_nices.get(task.session) else 0) / total * weight(task.nice)
      / loads[task.session]
    share = min(part * F64(@processors), 1.0)
    task.owed += share
    task.waiting += 1.0 - share
    burst = @scripts.first_where(script => script.id == task.script)?.burst else 0.0
    if task.owed < burst { continue }

    task.ran += replace(edit task.owed, 0.0)
    task.waited += replace(edit task.waiting, 0.0)
    if burst > 0.0 { task.sleeps += 1 }
  }
}

fn whole(number: F64) -> Int { number.floor().to_int() else panic("it's finite") }

fn Studio.write_proc(self) {
  var files: List<ProcFile> = [census_file(@tasks.size, latest_id: @next_id - 1)]
  for task in @tasks {
    thread = @shown(task)
    files.append(thread.files())
    if task.id != task.process { continue }

    var ticks = @ended_ticks.get(task.id) else 0.0
    for sibling in @tasks {
      if sibling.process == task.id { ticks += sibling.ran }
    }

    files.append(thread.process_files(whole(ticks)))
  }

  main_host().edit_disk(disk => {
    is_kept = Set.of(@tasks.flat_map(task => [
      "/proc/{task.process}/task/{task.id}",
      "/proc/{task.process}/task",
      "/proc/{task.process}",
    ]))
    disk.files.retain((path, _) => not is_of_a_process(path))
    disk.folders.retain((path, _) => not is_of_a_process(path) or is_kept.has(path))
    for ProcFile { path, contents } in files { disk.files[path] = contents }
  })
}

fn is_of_a_process(path: Str) -> Bool { path.strip_prefix("/proc/")?.get(0)?.is_digit() == true }

fn Studio.shown(self, task: Task) -> ProcThread {
  script = @scripts.first_where(each => each.id == task.script) else panic("a task has a script")
  is_script = task.process == script.id
  ProcThread {
    id: task.id,
    process: task.process,
    name: if is_script { "script" } else { "render" },
    parent: if is_script { script.parent } else { script.id },
    session: task.session,
    session_nice: @session_nices.get(task.session) else 0,
    cgroup: "0::/{task.cgroup}",
    processors: @processors,
    nice: task.nice,
    is_runnable: task.is_busy,
    started: task.started,
    ran: whole(task.ran * 1e7),
    waited: whole(task.waited * 1e7),
    sleeps: task.sleeps,
  }
}

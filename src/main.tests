// These tests run the real main on a simulated machine. This file has the report as a whole, and
// then the errors. Each other subject has a file in scenes/.
import sim
import server/scenarios { CommandResult, main_host, run_command, write_file }
import ./fake_proc { Running, group_sessions, measure, measure_while }
import ./fake_studio { HeadStart, Script, Studio, rival, steady }
import ./reports {
  cell, comes_true, comes_true_within_margin, expect_predicted, is_about, offered_share,
  planned_share, prose, refusal, row, section,
}

// Runs a scene on a machine that groups threads by session.
pub fn with_tool(scene: fn()) {
  sim.set_max_delay(0ms)  // The fake counters advance by exactly 3 seconds.
  scenarios.run(main, autostart: false, () => {
    group_sessions(true)
    scene()
  })
}

// One member has lowered a job, in a session of its own.
pub const two_sessions: List<Running> = [
  Running { id: 100, session: 7, nices: [19, 19, 19, 19], percent: 25, name: "blender" },
  Running { id: 200, session: 8, nices: [0, 0], percent: 50, name: "ffmpeg" },
]

// The same jobs, but the first gets 0.80 and not the 1.00 that's predicted.
const short_changed: List<Running> = [Running { ..two_sessions[0], percent: 20 }, two_sessions[1]]

test "nice does nothing between two sessions" with scenarios {
  with_tool(() => {
    expect measure(two_sessions, "100 200") == CommandResult {
      stdout: """
        Measured for 3s, with 2.00 processors available. Shares are in processors.

        Job          Competes in         Busy threads  Nice  Predicted  Measured   Gap
        100 blender  session 7 (nice 0)             4    19       1.00      1.00  0.00
        200 ffmpeg   session 8 (nice 0)             2     0       1.00      1.00  0.00
        other work                                                0.00

        The measurements are within the margin of 0.10.

        100 blender
          Nice 19 did nothing. Linux divides time among groups first, and nice only
          ranks the threads within session 7, where nothing else is waiting for time.
          This would bring it down to 0.49:
            # Lowers all of session 7, including what starts there later.
            echo 5 > /proc/100/autogroup

        200 ffmpeg
          Nice would do nothing. Linux divides time among groups first, and nice only
          ranks the threads within session 8, where nothing else is waiting for time.
          This would bring it down to 0.49:
            # Lowers all of session 8, including what starts there later.
            echo 5 > /proc/200/autogroup

        """,
    }
  })
}

test "a gap beyond the margin is shown, and there's no advice" with scenarios {
  with_tool(() => {
    expect measure(short_changed, "100 200") == CommandResult {
      exit_code: 1,
      stdout: """
        Measured for 3s, with 2.00 processors available. Shares are in processors.

        Job          Competes in         Busy threads  Nice  Predicted  Measured    Gap
        100 blender  session 7 (nice 0)             4    19       1.00      0.80  -0.20
        200 ffmpeg   session 8 (nice 0)             2     0       1.00      1.00   0.00
        other work                                                0.00

        No advice, as the measurements differ from the model by more than the margin of
        0.10:
          100 blender got 0.20 less than predicted.

        Work may have started, stopped or changed priority meanwhile, or be hidden from
        this user. Linux also can't always spread a few threads evenly over the
        processors. Try a longer --over, or accept a wider --margin.

        """,
    }

    expect measure(short_changed, "100 200 --split 1:3") == measure(short_changed, "100 200")
    expect measure(short_changed, "100 200 --nice 10") == measure(short_changed, "100 200")
    expect measure(short_changed, "100 200 --margin 9").exit_code == 1
    expect measure(short_changed, "100 200 --margin 10").exit_code == 0
  })
}

test "a job includes its descendants, and work that wasn't named still competes" with scenarios {
  processes = two_sessions + [Running { id: 50, session: 7, percent: 0, name: "script" }]
  with_tool(() => {
    result = measure(
      processes.map(each => Running { ..each, parent: if each.id == 100 { 50 } else { 1 } }),
      "50",
    )
    expect row(result, 50) == "50 script session 7 (nice 0) 4 19 1.00 1.00 0.00"
    expect prose(result).contains("other work 1.00")
  })
}

test "affinities and stolen time reach the prediction" with scenarios {
  with_tool(() => {
    // The first job is held to processor 1, and a hypervisor takes half of that one.
    result = measure_while(two_sessions, "100 200", () => {
      write_file("/proc/stat", "cpu0 0 0 0 0 0 0 0 0 0 0\ncpu1 0 0 0 0 0 0 0 150 0 0\n")
      for thread in 100..104 {
        write_file(
          "/proc/100/task/{thread}/status",
          "Cpus_allowed_list:\t1\nvoluntary_ctxt_switches:\t1\n",
        )
      }
    })

    expect result.stdout.contains("with 1.50 processors available")
    expect [100, 200].map(job => cell(result, job, :predicted)) == ["0.50", "1.00"]
  })
}

test "a split is planned in place of the remedies" with scenarios {
  three: List<Running> = List.filled_by(3, at => Running {
    id: 100 * (at + 1),
    session: at + 1,
    nices: [0, 0],
    percent: 33,
  })

  with_tool(() => {
    result = measure(three, "100 200 300 --split 6:2:2")
    (explanations, some(plan)) =
      result.stdout.cut_text("To come close") else panic("{result.stdout}")
    expect result.exit_code == 0 and not explanations.contains("echo")
    expect plan == """
       to the requested split, run:
          # Lowers all of session 2, including what starts there later.
          echo 5 > /proc/200/autogroup
          sleep 0.2
          # Lowers all of session 3, including what starts there later.
          echo 5 > /proc/300/autogroup

      Job         Now  Requested  Expected  Processors
      100 render  33%        60%       60%        1.21
      200 render  33%        20%       20%        0.40
      300 render  33%        20%       20%        0.40
      other work                                  0.00

      """
    expect measure(three, "100 200 300 --split 6:2:2 --changes 1").stdout.contains("falls short")
    expect measure(three, "100 200 300 --split 1:1:1").stdout.contains("already close")
  })
}

test "a split that needs more threads than a job has is out of reach" with scenarios {
  processes = [Running { id: 100, session: 7, percent: 100 }, two_sessions[1]]
  with_tool(() => {
    output = measure(processes, "100 200 --split 9:1").stdout
    expect output.contains("Found no way to come nearer")
    expect output.ends_with("100 render has too few busy threads to use more than 1.00.\n")
  })
}

test "a name can't send control characters to the terminal" with scenarios {
  with_tool(() => {
    result = measure([Running { id: 100, percent: 100, name: "a\u{1b}[2J" }], "100")
    expect result.stdout.contains("100 a\u{fffd}[2J") and not result.stdout.contains("\u{1b}")
  })
}

test "a wrong command line is refused" with scenarios {
  with_tool(() => {
    result = measure(
      two_sessions,
      each(
        "",
        "0",
        "x",
        "100 100",
        "100 --over 10ms",
        "100 --margin 101",
        "100 200 --split 1",
        "100 200 --split 0:0",
        "100 200 --split 1:",
        "100 200 --split 3:-1",
        "100 --split 1 --changes 0",
      ),
    )
    expect result.exit_code == 2 and result.stdout == ""
  })
}

test "a wrong --nice is refused before anything is measured" with scenarios {
  option = each("20", "-1", "2.5", "ten", "", "10 --split 1:1", "10 --split 1", "0 --split 1:1")
  with_tool(() => {
    // There's no /proc, so measuring would have another error.
    result = run_command("100 200 --nice {option}")
    expect result.exit_code == 2 and result.stdout == "" and result.stderr.contains("--nice")
  })
}

test "a job that's missing, ends or is replaced is an error" with scenarios {
  with_tool(() => {
    expect measure(two_sessions, "100 300") == refusal("no running process has the ID 300")

    stat = "200 (other) {each("Z", "R")} 1{" 0".repeat(48)}\n"
    result = measure_while(two_sessions, "100 200", () => write_file("/proc/200/stat", stat))
    expect result == refusal("process 200 ended while it was being measured")
  })
}

test "a script that ends between its frames is an error" with scenarios {
  with_tool(() => {
    var studio = Studio.open([rival(8), Script {}])
    result = studio.measure_while("200 100", (tick, edit meanwhile) => {
      if tick == 200 {
        meanwhile.scripts.truncate(1)
        meanwhile.tasks.retain(task => task.script != 100)
      }
    })

    expect result == refusal("process 100 ended while it was being measured")
  })
}

test "a /proc that's missing or strange is an error" with scenarios {
  with_tool(() => {
    expect run_command("100")
      == refusal("this needs Linux's /proc, with schedstat files (CONFIG_SCHED_INFO)")
    expect measure_while(two_sessions, "100", () => write_file("/proc/200/stat", "?"))
      == refusal("/proc/200/stat isn't in the expected format")
  })
}

test "an error that doesn't pass is reported" with scenarios {
  with_tool(() => {
    var studio = Studio.open([steady(100)])
    main_host().edit_disk(disk => { disk.failing_calls = List.filled(100, 0) })
    expect studio.measure("100") == refusal("/proc/self/schedstat: the system reported an error")
  })
}

// There are about this many calls in a second's measurement of the jobs below.
type FileCall = Int where 0 <= it <= 2700

// A call that races with a thread's end gives an error, and so may the next if its process ends.
test "a passing error changes nothing in the report, whichever call it hits" (
  call: FileCall,
  is_repeated: Bool,
) with scenarios {
  with_tool(() => {
    var studio = Studio.open([Script { frame: 50, threads: 2 }, rival(8)])
    usual = studio.measure("100 200 --over 1s")
    main_host().edit_disk(disk => {
      disk.failing_calls = if is_repeated { [call, call + 1] } else { [call] }
    })

    expect usual.exit_code == 0 and studio.measure("100 200 --over 1s") == usual
  })
}

test "a long frame that was started by nice gets a steady job's advice, and a warning"
    with scenarios {
  with_tool(() => {
    var studio = Studio.open([Script { adds: 5, frame: 3000 }, rival(7)])
    result = studio.measure("100 200")
    expect_predicted(result, [(100, 25), (200, 75)])
    expect row(result, 100).starts_with("100 script session 7 (nice 0) 1 5 ")
    expect result.stdout.contains("""
      100 script
        Nice 5 is working. At nice 0 the job would get 0.50.
        This would bring it down to 0.12:
          renice 9 -p 100 1000
        Warning: its busy threads were started by 100 script, which is at nice 0. A
        later frame would start from that value, plus whatever the script adds, so
        these figures only hold for the current frame.

      200 script
      """)
    expect prose(studio.measure("100 200 --split 1:9")).contains("Warning: its busy threads")
  })
}

test "there's no warning unless a process of the job started a frame at a higher nice value"
    with scenarios {
  (script, jobs) = each(
    (Script { nice: 5, frame: 3000 }, "100"),
    (Script { adds: 5, frame: 3000, kind: :threads }, "100"),
    (Script { adds: 5, frame: 3000 }, "1000"),
    (Script { adds: 5, frame: 3000 }, "100 1000"),
    (Script { adds: 5 }, "100"),
  )
  with_tool(() => {
    var studio = Studio.open([script, rival(7)])
    result = studio.measure(jobs)
    expect result.exit_code == 0 and not result.stdout.contains("Warning")
  })
}

test "a long frame's offer keeps its warning" with scenarios {
  with_tool(() => {
    var studio = Studio.open([Script { adds: 5, frame: 3000 }, rival(7)])
    expect studio.measure("100 --nice 10").stdout
      .contains("  At nice 10 it would get 0.10:\n    renice 10 -p 100 1000\n  Warning: its busy")
    expect studio.measure("100 --nice 5").stdout
      .contains("  It's at nice 5 already.\n  Warning: its busy")
  })
}

test "a job that's starved at nice 19 wants a processor, though it sleeps for an instant"
    with scenarios {
  with_tool(() => {
    starved = Script { ..steady(200, nice: 19), burst: 0.5 }
    var studio = Studio.open([steady(100, threads: 4), starved])
    for _ in 0..10 {
      result = studio.measure("100 200 --nice 19")
      expect cell(result, 200, :busy_threads) == "1"
      expect section(result, 100).contains("Nice would work.")
      expect offered_share(section(result, 100), 19) == "0.80"
    }
  })
}

type RivalThreads = Int where 1 <= it <= 16
type BurstMillis = Int where 1 <= it <= 9

test "a job that's always waiting is busy, and its rival gets what it's offered" (
  threads: RivalThreads,
  burst: BurstMillis,
  has_frames: Bool,
  head_start: HeadStart,
) with scenarios {
  with_tool(() => {
    work = if has_frames { Script { id: 200, frame: 150 } } else { steady(200) }
    starved = Script { ..work, nice: 19, burst: F64(burst) / 10.0 }
    var studio = Studio.open([steady(100, threads: threads), starved], head_start: head_start)
    result = studio.measure("100 200 --nice 19")
    expect not prose(result).contains("hardly using")
    expect not prose(result).contains("nothing else is waiting")

    _ = studio.follow(section(result, 100))
    promise = offered_share(section(result, 100), 19) else panic("{result.stdout}")
    expect comes_true(promise, studio.share_over(300, 100))
  })
}

// Its frames take 10s, and each works in one new thread after another.
const relay = Script { frame: 1000, relay: 100 }

test "a script that was reniced during a long frame stays there, and the frame is lowered"
    with scenarios {
  with_tool(() => {
    var studio = Studio.open([relay, rival(7)])
    studio.renice(10, task => task.id == 100)
    if each(true, false) {
      advice = section(studio.measure("100 200 --nice 10"), 100)
      expect offered_share(advice, 10) == "0.10" and studio.follow(advice) == 0
    } else {
      expect studio.follow(studio.measure("100 200 --split 1:9").stdout) == 0
    }

    expect studio.tasks.all(task => task.nice == if task.script == 100 { 10 } else { 0 })
    for _ in 0..3 { expect is_about(studio.share_over(500, 100), 10) }
  })
}

test "a reniced pool stays there too, and its one long frame is lowered" with scenarios {
  with_tool(() => {
    short = Script { kind: each(:process, :threads) }
    var studio = Studio.open([short, Script { ..short, frame: 800, slot: 1 }, rival(7)])
    studio.renice(10, task => task.id == 100)
    advice = section(studio.measure("100 200 --nice 10"), 100)
    expect offered_share(advice, 10) == "0.18" and studio.follow(advice) == 0
    expect studio.tasks.all(task => task.nice <= 10)
    for _ in 0..3 { expect is_about(studio.share_over(300, 100), 18) }
  })
}

test "a long frame that was reniced gets the warning, though its threads come and go"
    with scenarios {
  with_tool(() => {
    arguments = each("100 200", "100 200 --nice 10")
    var studio = Studio.open([relay, rival(7)])
    expect not studio.measure(arguments).stdout.contains("Warning")

    studio.renice(10, task => task.is_frame)
    expect prose(studio.measure(arguments)).contains("only hold for the current frame. 200 script")
  })
}

// Only a pool's short frames can show what a long one added before its script was reniced.
type LongFrame = alone | in_a_pool(adds: ChosenNice, has_relay: Bool)

test "a reniced script is only lowered as far as later frames need, and they get what was offered" (
  shape: LongFrame,
  reniced: ChosenNice,
  nice: ChosenNice,
  head_start: HeadStart,
) with scenarios {
  with_tool(() => {
    adds = if shape is :in_a_pool(added, _) { added } else { 0 }
    long = Script {
      adds,
      frame: 700,
      relay: if shape is :in_a_pool(_, false) { none } else { 100 },
    }

    var scripts: List<Script> = [long, rival(7)]
    if shape is not :alone { scripts.push(Script { adds, slot: 1 }) }
    var studio = Studio.open(scripts, head_start: head_start)
    studio.renice(reniced, task => task.id == 100)

    advice = section(studio.measure("100 200 --nice {nice}"), 100)
    expect studio.follow(advice) == 0 and studio.nice_of(100) == max(reniced, nice - adds)

    promise = offered_share(advice, nice)
    expect (promise is not none) == (adds < nice and min(reniced + adds, 19) <= nice)
    some(figure) = promise else return
    for _ in 0..3 { expect comes_true(figure, studio.share_over(300, 100)) }
  })
}

test "a plan for a reniced script comes true in its long frame, and in the next" (
  reniced: ChosenNice,
  parts: (u8, u8),
) with scenarios {
  with_tool(() => {
    var studio = Studio.open([Script { ..relay, frame: 700 }, rival(7)])
    studio.renice(reniced, task => task.id == 100)
    result = studio.measure("100 200 --split {Int(parts.0) + 1}:{parts.1}")
    promise = planned_share(result, 100) else panic("{result.stdout}")
    expect studio.follow(result.stdout) == 0
    for _ in 0..3 { expect comes_true(promise, studio.share_over(300, 100)) }
  })
}

test "a script that was reniced during a long frame is told what that missed" with scenarios {
  with_tool(() => {
    var studio = Studio.open([relay, rival(7)])
    studio.renice(10, task => task.id == 100)
    expect section(studio.measure("100 200"), 100) == """
      100 script
        It works frame by frame. Its starter is 1000 render. An earlier renice missed
        part of it, which seems to be a long frame. Every job's suggestions are for
        later frames, which will have that renice.
        Nice 10 missed 1 busy thread. Each thread has its own nice value, and renice
        changes only those that it's given. With all of them at 10, the job would get
        0.10.
        This would bring it down to 0.10:
          # Lowers the current frame too. If that has ended, renice may complain of a
          # missing thread, which does no harm.
          renice 10 -p 1000
          renice 10 -p 1004

      """

    // With room for just one change, the plan is for later frames.
    expect studio.follow(studio.measure("100 200 --split 1:1 --changes 1").stdout) == 0
    expect [100, 1000, 200].map(id => studio.nice_of(id)) == [10, 0, 10]
  })
}

test "a long frame's script is lowered with it, if nothing was reniced" with scenarios {
  with_tool(() => {
    var studio = Studio.open([relay, rival(7)])
    advice = section(studio.measure("100 200 --nice 10"), 100)
    expect offered_share(advice, 10) == "0.10" and studio.follow(advice) == 0
    for _ in 0..3 { expect is_about(studio.share_over(500, 100), 10) }
  })
}

test "a renice counts once if the long frame ends during the measurement" with scenarios {
  with_tool(() => {
    var studio = Studio.open([Script { ..relay, pause: 50 }, rival(7)], head_start: 710)
    studio.renice(10, task => task.id == 100)
    expect section(studio.measure("100 --nice 10"), 100).ends_with("It's at nice 10 already.\n")
  })
}

test "a renice counts once if it took in the script and the frame's first thread" with scenarios {
  with_tool(() => {
    var studio = Studio.open([Script {}, Script { frame: 800, threads: 2, slot: 1 }, rival(7)])
    studio.renice(10, task => task.id == 100 or task.id == 1001)
    expect studio.follow(studio.measure("100 --nice 10").stdout) == 0
    expect studio.tasks.all(task => task.script != 100 or task.nice == 10)
  })
}

// Does one frame of this many ticks, from that tick of the first measurement.
fn once(from: Int, ticks: Int = 100_000) -> Script {
  Script { begins: 37 + from, frame: ticks, pause: 100_000 }
}

fn is_told_to_ask_again(result: CommandResult) -> Bool {
  result.exit_code == 0
    and prose(result).contains("No advice, as work began during the measurement")
    and prose(result).contains("ask again")
    and not result.stdout.contains("\n  ")
}

test "a job that has just begun doesn't get its rival reniced" with scenarios {
  with_tool(() => {
    var studio = Studio.open([once(from: 150), rival(7)])
    expect is_told_to_ask_again(studio.measure("100 200 --split 1:1"))
    expect studio.measure("100 200 --split 1:1").stdout.contains("already close")
  })
}

test "a job isn't promised the time before its rival began" with scenarios {
  with_tool(() => {
    var studio = Studio.open([once(from: 200), rival(7)])
    expect is_told_to_ask_again(studio.measure("200 --nice 10"))
    expect offered_share(studio.measure("200 --nice 10").stdout, 10) == "0.10"
  })
}

type Midway = Int where 40 <= it <= 260

type Turnover = starts | ends | wakes | starts_frames | comes_and_goes

fn Turnover.script(self, tick: Midway) -> Script {
  match self {
    :starts => once(from: tick)
    :ends => once(from: -30, ticks: 30 + tick)
    :wakes => Script { ..steady(100), begins: 37 + tick }
    :starts_frames => Script { frame: 50, begins: 37 + tick }
    :comes_and_goes => once(from: 20, ticks: tick)
  }
}

test "whatever starts or ends meanwhile, a figure that's given comes true within the margin" (
  turnover: Turnover,
  tick: Midway,
  nices: [ChosenNice; 2],
  is_named: Bool,
) with scenarios {
  with_tool(() => {
    var studio = Studio.open([Script { ..turnover.script(tick), nice: nices[0] }, rival(7)])
    result = studio.measure(if is_named { "100 200 --split 1:1" } else { "200 --nice {nices[1]}" })
    some(promise) = (planned_share(result, 200) else offered_share(result.stdout, nices[1])) else {
      expect result.exit_code != 2 and not result.stdout.contains("\n    ")
      return
    }

    _ = studio.follow(result.stdout)
    expect comes_true_within_margin(promise, studio.share_over(300, 200))
  })
}

test "work that's too small to move a figure doesn't cost the advice" (
  turnover: Turnover,
  tick: Midway,
) with scenarios {
  with_tool(() => {
    small = Script { ..turnover.script(tick), nice: 19 }
    paused = Script { id: 300, frame: 50, pause: 50 }
    var studio = Studio.open([small, rival(7), paused, steady(400)])
    result = studio.measure("200 300 --nice 3")
    expect [200, 300].all(job => offered_share(section(result, job), 3) is not none)
  })
}

test "frames that pause for as long as they work still get their advice" with scenarios {
  with_tool(() => {
    var studio =
      Studio.open([Script { frame: 50, pause: 50 }, rival(7)], head_start: each(1, 45, 51, 95))
    expect offered_share(studio.measure("100 200 --nice 10").stdout, 10) == "0.05"
  })
}

test "work that begins on a spare processor doesn't cost the advice" with scenarios {
  with_tool(() => {
    var studio = Studio.open([once(from: 150), rival(7)], processors: 2)
    expect offered_share(studio.measure("200 --nice 10").stdout, 10) == "1.00"
  })
}

test "a gap that's left by a job's waking up is put down to that" with scenarios {
  with_tool(() => {
    var studio = Studio.open([Turnover.wakes.script(150), rival(7)])
    result = studio.measure("100 200 --split 1:1")
    expect result.exit_code == 1
    expect result.stdout.ends_with("Some work began during the measurement, so please ask again.\n")
  })
}

test "two steps with one name keep their nice values, whichever ran last" with scenarios {
  with_tool(() => {
    var studio = Studio.open([Script { then_adds: 10 }, rival(7)], head_start: each(37, 137))
    offered = studio.measure("100 200 --nice 10 --over 4s")
    expect offered_share(section(offered, 100), 10) == "0.06"

    report = studio.measure("100 200 --split 1:1 --over 4s").stdout
    expect studio.follow(report) == 0 and studio.nice_of(200) == 5
    expect is_about(studio.share_over(800, 100), 50)
  })
}

type StepTicks = Int where 50 <= it <= 250
type Seconds = Int where 3 <= it <= 6

test "however two steps fall in the measurement, a plan comes true or nothing is promised" (
  adds: [ChosenNice; 2],
  step: StepTicks,
  over: Seconds,
  head_start: HeadStart,
) with scenarios {
  with_tool(() => {
    script = Script { adds: adds[0], then_adds: adds[1], frame: step }
    var studio = Studio.open([script, rival(7)], head_start: head_start)
    result = studio.measure("100 200 --split 1:1 --over {over}s")
    expect result.exit_code == 0
    some(promise) = planned_share(result, 100) else {
      expect prose(result).contains("No advice, as") and adds[0] != adds[1]
      return
    }

    _ = studio.follow(result.stdout)
    studio.pass(step)
    expect comes_true_within_margin(promise, studio.share_over(4 * step, 100))
  })
}

test "a frame from before its script's renice isn't taken for a step" with scenarios {
  with_tool(() => {
    var studio = Studio.open([Script { adds: 5, frame: each(100, 200) }, rival(7)])
    studio.renice(5, task => task.id == 100)
    expect section(studio.measure("100 --nice 10"), 100).ends_with("It's at nice 10 already.\n")
  })
}

test "a pool's long frame gets the warning if it's nicer than the short ones" with scenarios {
  with_tool(() => {
    var studio =
      Studio.open([Script { adds: 5 }, Script { adds: 5, frame: 800, slot: 1 }, rival(7)])
    expect not section(studio.measure("100"), 100).contains("Warning")

    studio.renice(10, task => task.slot == 1)
    expect section(studio.measure("100"), 100).contains("Warning")
  })
}

// These tests run the real main on a simulated machine. This file has the report as a whole, and
// then the errors. Each other subject has a file in scenes/.
import sim
import server/scenarios { CommandResult, main_host, run_command, write_file }
import ./fake_proc { Running, measure, measure_while }
import ./fake_studio { Script, Studio, rival, steady }
import ./proc_files { group_sessions, machine_files, write_files }
import ./reports { cell, prose, refusal, row }

// Runs a scene on a machine that groups threads by session.
pub fn with_tool(scene: fn()) {
  sim.set_max_delay(0ms)  // The fake counters advance by exactly 3 seconds.
  scenarios.run(main, autostart: false, () => {
    group_sessions(true)
    scene()
  })
}

// One member has lowered a job, in a session of its own.
pub const two_sessions: List<Running> = [
  Running { id: 100, session: 7, nices: [19, 19, 19, 19], percent: 25, name: "blender" },
  Running { id: 200, session: 8, nices: [0, 0], percent: 50, name: "ffmpeg" },
]

// The same jobs, but the first gets 0.80 and not the 1.00 that's predicted.
const short_changed: List<Running> = [Running { ..two_sessions[0], percent: 20 }, two_sessions[1]]

test "nice does nothing between two sessions" with scenarios {
  with_tool(() => {
    expect measure(two_sessions, "100 200") == CommandResult {
      stdout: """
        Measured for 3s, with 2.00 processors available. Shares are in processors.

        Job          Competes in         Busy threads  Nice  Predicted  Measured   Gap
        100 blender  session 7 (nice 0)             4    19       1.00      1.00  0.00
        200 ffmpeg   session 8 (nice 0)             2     0       1.00      1.00  0.00
        other work                                                0.00

        The measurements are within the margin of 0.10.

        100 blender
          Nice 19 did nothing. Linux divides time among groups first, and nice only
          ranks the threads within session 7, where nothing else is waiting for time.
          This would bring it down to 0.49:
            # Lowers all of session 7, including what starts there later.
            echo 5 > /proc/100/autogroup

        200 ffmpeg
          Nice would do nothing. Linux divides time among groups first, and nice only
          ranks the threads within session 8, where nothing else is waiting for time.
          This would bring it down to 0.49:
            # Lowers all of session 8, including what starts there later.
            echo 5 > /proc/200/autogroup

        """,
    }
  })
}

test "a gap beyond the margin is shown, and there's no advice" with scenarios {
  with_tool(() => {
    expect measure(short_changed, "100 200") == CommandResult {
      exit_code: 1,
      stdout: """
        Measured for 3s, with 2.00 processors available. Shares are in processors.

        Job          Competes in         Busy threads  Nice  Predicted  Measured    Gap
        100 blender  session 7 (nice 0)             4    19       1.00      0.80  -0.20
        200 ffmpeg   session 8 (nice 0)             2     0       1.00      1.00   0.00
        other work                                                0.00

        No advice, as the measurements differ from the model by more than the margin of
        0.10:
          100 blender got 0.20 less than predicted.

        Work may have started, stopped or changed priority meanwhile, or be hidden from
        this user. Linux also can't always spread a few threads evenly over the
        processors. Try a longer --over, or accept a wider --margin.

        """,
    }

    expect measure(short_changed, "100 200 --split 1:3") == measure(short_changed, "100 200")
    expect measure(short_changed, "100 200 --nice 10") == measure(short_changed, "100 200")
    expect measure(short_changed, "100 200 --margin 9").exit_code == 1
    expect measure(short_changed, "100 200 --margin 10").exit_code == 0
  })
}

test "a job includes its descendants, and work that wasn't named still competes" with scenarios {
  processes = two_sessions + [Running { id: 50, session: 7, percent: 0, name: "script" }]
  with_tool(() => {
    result = measure(
      processes.map(each => Running { ..each, parent: if each.id == 100 { 50 } else { 1 } }),
      "50",
    )
    expect row(result, 50) == "50 script session 7 (nice 0) 4 19 1.00 1.00 0.00"
    expect prose(result).contains("other work 1.00")
  })
}

test "affinities and stolen time reach the prediction" with scenarios {
  with_tool(() => {
    // The first job is held to processor 1, and a hypervisor takes half of that one.
    result = measure_while(two_sessions, "100 200", () => {
      write_files(machine_files(stolen_ticks: [0, 150]))
      write_files(two_sessions[0].threads(13_000).map(thread => thread.status_file(affinity: "1")))
    })

    expect result.stdout.contains("with 1.50 processors available")
    expect [100, 200].map(job => cell(result, job, :predicted)) == ["0.50", "1.00"]
  })
}

test "a split is planned in place of the remedies" with scenarios {
  three: List<Running> = List.filled_by(3, at => Running {
    id: 100 * (at + 1),
    session: at + 1,
    nices: [0, 0],
    percent: 33,
  })

  with_tool(() => {
    result = measure(three, "100 200 300 --split 6:2:2")
    (explanations, some(plan)) =
      result.stdout.cut_text("To come close") else panic("{result.stdout}")
    expect result.exit_code == 0 and not explanations.contains("echo")
    expect plan == """
       to the requested split, run:
          # Lowers all of session 2, including what starts there later.
          echo 5 > /proc/200/autogroup
          sleep 0.2
          # Lowers all of session 3, including what starts there later.
          echo 5 > /proc/300/autogroup

      Job         Now  Requested  Expected  Processors
      100 render  33%        60%       60%        1.21
      200 render  33%        20%       20%        0.40
      300 render  33%        20%       20%        0.40
      other work                                  0.00

      """
    expect measure(three, "100 200 300 --split 6:2:2 --changes 1").stdout.contains("falls short")
    expect measure(three, "100 200 300 --split 1:1:1").stdout.contains("already close")
  })
}

test "a split that needs more threads than a job has is out of reach" with scenarios {
  processes = [Running { id: 100, session: 7, percent: 100 }, two_sessions[1]]
  with_tool(() => {
    output = measure(processes, "100 200 --split 9:1").stdout
    expect output.contains("Found no way to come nearer")
    expect output.ends_with("100 render has too few busy threads to use more than 1.00.\n")
  })
}

test "a name can't send control characters to the terminal" with scenarios {
  with_tool(() => {
    result = measure([Running { id: 100, percent: 100, name: "a\u{1b}[2J" }], "100")
    expect result.stdout.contains("100 a\u{fffd}[2J") and not result.stdout.contains("\u{1b}")
  })
}

test "a wrong command line is refused" with scenarios {
  with_tool(() => {
    result = measure(
      two_sessions,
      each(
        "",
        "0",
        "x",
        "100 100",
        "100 --over 10ms",
        "100 --margin 101",
        "100 200 --split 1",
        "100 200 --split 0:0",
        "100 200 --split 1:",
        "100 200 --split 3:-1",
        "100 --split 1 --changes 0",
      ),
    )
    expect result.exit_code == 2 and result.stdout == ""
  })
}

test "a wrong --nice is refused before anything is measured" with scenarios {
  option = each("20", "-1", "2.5", "ten", "", "10 --split 1:1", "10 --split 1", "0 --split 1:1")
  with_tool(() => {
    // There's no /proc, so measuring would have another error.
    result = run_command("100 200 --nice {option}")
    expect result.exit_code == 2 and result.stdout == "" and result.stderr.contains("--nice")
  })
}

test "a job that's missing, ends or is replaced is an error" with scenarios {
  with_tool(() => {
    expect measure(two_sessions, "100 300") == refusal("no running process has the ID 300")

    stat = "200 (other) {each("Z", "R")} 1{" 0".repeat(48)}\n"
    result = measure_while(two_sessions, "100 200", () => write_file("/proc/200/stat", stat))
    expect result == refusal("process 200 ended while it was being measured")
  })
}

test "a script that ends between its frames is an error" with scenarios {
  with_tool(() => {
    var studio = Studio.open([rival(8), Script {}])
    result = studio.measure_while("200 100", (tick, edit meanwhile) => {
      if tick == 200 {
        meanwhile.scripts.truncate(1)
        meanwhile.tasks.retain(task => task.script != 100)
      }
    })

    expect result == refusal("process 100 ended while it was being measured")
  })
}

test "a /proc that's missing or strange is an error" with scenarios {
  with_tool(() => {
    expect run_command("100")
      == refusal("this needs Linux's /proc, with schedstat files (CONFIG_SCHED_INFO)")
    expect measure_while(two_sessions, "100", () => write_file("/proc/200/stat", "?"))
      == refusal("/proc/200/stat isn't in the expected format")
  })
}

test "an error that doesn't pass is reported" with scenarios {
  with_tool(() => {
    var studio = Studio.open([steady(100)])
    main_host().edit_disk(disk => { disk.failing_calls = List.filled(100, 0) })
    expect studio.measure("100") == refusal("/proc/self/schedstat: the system reported an error")
  })
}

// There are about this many calls in a second's measurement of the jobs below.
type FileCall = Int where 0 <= it <= 2700

// A call that races with a thread's end gives an error, and so may the next if its process ends.
test "a passing error changes nothing in the report, whichever call it hits" (
  call: FileCall,
  is_repeated: Bool,
) with scenarios {
  with_tool(() => {
    var studio = Studio.open([Script { frame: 50, threads: 2 }, rival(8)])
    usual = studio.measure("100 200 --over 1s")
    main_host().edit_disk(disk => {
      disk.failing_calls = if is_repeated { [call, call + 1] } else { [call] }
    })

    expect usual.exit_code == 0 and studio.measure("100 200 --over 1s") == usual
  })
}

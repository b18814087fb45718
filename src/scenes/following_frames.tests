// How work that comes and goes is followed, predicted and explained.
import server/scenarios { CommandResult, write_file }
import ../fake_proc { Running, measure_while }
import ../fake_studio { Script, Studio, Task, rival }
import ../main { two_sessions, with_tool }
import ../reports { cell, expect_predicted, prose, row }

test "a script that starts a renderer for each frame is told why nice did nothing" with scenarios {
  with_tool(() => {
    var studio = Studio.open([Script { nice: 19, threads: 2, frame: 50 }, rival(8)])
    expect studio.measure("100 200") == CommandResult {
      stdout: """
        Measured for 3s, with 1.00 processors available. Shares are in processors.

        Job         Competes in         Busy threads  Nice  Predicted  Measured   Gap
        100 script  session 7 (nice 0)           2.0    19       0.50      0.50  0.00
        200 script  session 8 (nice 0)             1     0       0.50      0.50  0.00
        other work                                               0.00

        The measurements are within the margin of 0.05.

        100 script
          It works frame by frame. Its starter is 100 script.
          Nice 19 did nothing. Linux divides time among groups first, and nice only
          ranks the threads within session 7, where nothing else is waiting for time.
          This would bring it down to 0.25:
            # Lowers all of session 7, including what starts there later.
            echo 5 > /proc/100/autogroup

        200 script
          Nice would do nothing. Linux divides time among groups first, and nice only
          ranks the threads within session 8, where nothing else is waiting for time.
          This would bring it down to 0.25:
            # Lowers all of session 8, including what starts there later.
            echo 5 > /proc/200/autogroup

        """,
    }
  })
}

test "busy threads are averaged over the pauses too" with scenarios {
  with_tool(() => {
    var studio =
      Studio.open([Script { kind: each(:process, :threads), threads: 3, pause: 50 }, rival(8)])
    result = studio.measure("100 200")
    expect cell(result, 100, :busy_threads) == "2.0"
    expect prose(result).contains("frame by frame. Its starter is 100 script.")
  })
}

test "frames of two seconds get half of four processors" with scenarios {
  with_tool(() => {
    var studio = Studio.open(
      [Script { nice: 19, threads: 4, frame: 200 }, rival(8, threads: 4)],
      processors: 4,
    )
    expect_predicted(studio.measure("100 200"), [(100, 200), (200, 200)])
  })
}

test "other work only competes during its frames" with scenarios {
  with_tool(() => {
    var studio = Studio.open([Script { pause: 100 }, rival(8)])
    expect_predicted(studio.measure("200 --over 6s"), [(200, 75)], other_work: 25)
  })
}

test "a starter's own work between frames is counted when it's done" with scenarios {
  with_tool(() => {
    script = Script { kind: :threads, threads: 3, pause: 50, works_in_pauses: true }
    var studio = Studio.open([script, rival(8)], head_start: 137)
    expect_predicted(studio.measure("100 200"), [(100, 50), (200, 50)])
  })
}

test "the explanation is of what later frames will do" with scenarios {
  with_tool(() => {
    var studio = Studio.open([Script { adds: 5 }, rival(7)])
    expect prose(studio.measure("100 200"))
      .contains("Nice 5 is working. At nice 0 the job would get 0.50.")

    // From its next frame on, the script adds less.
    changed = studio.measure_while("100 200", (tick, edit meanwhile) => {
      if tick == 100 { meanwhile.scripts[0].adds = 2 }
    })

    expect prose(changed).contains("No advice, as 100 script ran one program at different nice")
    expect prose(studio.measure("100 200")).contains("Nice 2 is working.")

    // It's reniced after the last frame that's seen has started.
    reniced = studio.measure_while("100 200", (tick, edit meanwhile) => {
      if tick == 290 { meanwhile.tasks[0].nice = 7 }
    })

    expect prose(reniced).contains("Nice 9 is working.")
  })
}

test "a frame that hasn't yet set its nice value and session isn't taken for how frames run"
    with scenarios {
  with_tool(() => {
    // The last frame starts in the measurement's last tick, and runs for a third of it.
    other = Script { ..rival(9), id: 300 }
    var studio = Studio.open([Script { adds: 5, kind: :session }, rival(8), other], head_start: 1)
    result = studio.measure_while("100 200", (tick, edit meanwhile) => {
      if tick == 299 { meanwhile.scripts[0] = Script { adds: 0, kind: :process } }
    })

    expect studio.tasks.any(task => task.is_frame and task.nice == 0)
    expect row(result, 100).starts_with("100 script each frame's session (nice 0) 1.0 5 ")
  })
}

test "a helper that only starts up and sleeps leaves a job steady" with scenarios {
  with_tool(() => {
    var studio = Studio.open([Script { frame: 3000, threads: 9 }, rival(8)])
    result = studio.measure_while("100 200", (tick, edit meanwhile) => {
      // It waits its turn for three ticks, and then sleeps until the next one replaces it.
      if tick % 20 == 0 {
        id = meanwhile.next_id
        meanwhile.next_id += 1
        meanwhile.tasks.retain(task => task.script != 100 or task.id < 1009)
        meanwhile.tasks.push(Task {
          id,
          process: id,
          script: 100,
          session: 7,
          nice: 0,
          started: meanwhile.now,
          is_frame: true,
        })
      }

      if tick % 20 == 3 and edit meanwhile.tasks.last() is some(helper) {
        helper.is_busy = false
        helper.sleeps = 1
      }
    })

    expect result.exit_code == 0 and not result.stdout.contains("frame by frame")
  })
}

test "frames that were followed aren't blamed for a gap" with scenarios {
  with_tool(() => {
    var studio = Studio.open([Script { frame: 50, threads: 2 }, rival(8)])
    result = studio.measure_while("100 200", (tick, edit changed) => {
      if tick == 250 { changed.session_nices[8] = 10 }
    })

    expect result.exit_code == 1 and not prose(result).contains("too brief")
    expect prose(result).contains("Try a longer --over")
  })
}

test "work that's too brief to follow isn't filled in, and a longer --over isn't suggested"
    with scenarios {
  with_tool(() => {
    var studio = Studio.open([Script { frame: 1 }, rival(8)])
    result = studio.measure("100 200")
    expect result.exit_code == 1 and row(result, 100).ends_with(" 0.00 0.50 +0.50")
    expect result.stdout.ends_with("""
        200 script got 0.50 less than predicted.

      Of the 0.50 that 100 script got, 0.50 went to work too brief to follow.
      The model may miss threads and processes that live under half a second.

      """)

    alone = studio.measure("200")
    expect alone.exit_code == 1 and not alone.stdout.contains("--over")
    expect prose(alone).contains("Outside the jobs, 0.50 went to work too brief to follow.")
  })
}

test "a script whose short children used time isn't said to be asleep" with scenarios {
  processes = [Running { id: 100, session: 7, percent: 0, name: "script" }, two_sessions[1]]
  with_tool(() => {
    // Its children used 0.09 of a processor, and had all ended by the second sample.
    stat = "100 (script) S 1 0 7 0 -1 0 0 0 0 0 0 0 27 0 20 0 1 0 77{" 0".repeat(30)}\n"
    result = measure_while(processes, "100 200 --split 1:1 --margin 50", () => {
      write_file("/proc/100/stat", stat)
    })

    expect result.exit_code == 0 and row(result, 100).ends_with(" 0.00 0.09 +0.09")
    expect result.stdout.contains("100 script\n  There's no telling what nice does for this job")
    expect not result.stdout.contains("hardly using")
    expect not result.stdout.contains("too few busy threads")
  })
}

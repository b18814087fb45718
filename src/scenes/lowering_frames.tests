// Advice for jobs that work frame by frame, which has to hold in later frames.
import server/scenarios { write_file }
import ../fake_studio { ControlGroup, FrameKind, HeadStart, Script, Studio, rival }
import ../main { with_tool }
import ../offer { ChosenNice }
import ../reports {
  comes_true, expect_predicted, is_about, offered_share, planned_share, prose, remedy_share, row,
  section,
}

type Session = Int where 0 <= it <= 2
type FrameThreads = Int where 1 <= it <= 4
type Addition = Int where -5 <= it <= 19
type ScriptNice = Int where -5 <= it <= 19

// Each frame and its pause fit a whole number of times into the measurement.
table Rhythm | frame: Int | pause: Int {
  quick      | 50         | 0
  slow       | 150        | 0
  paused     | 60         | 40
  sparse     | 50         | 100
}

data Render {
  session: Session,
  nice: ScriptNice,
  adds: Addition,
  kind: FrameKind,
  threads: FrameThreads,
  rhythm: Rhythm,
}

fn Render.script(self, id: Int) -> Script {
  Script {
    id,
    session: @session + 1,
    nice: @nice,
    adds: @adds,
    kind: @kind,
    threads: @threads,
    frame: @rhythm.frame,
    pause: @rhythm.pause,
  }
}

test "a session's remedy works five frames later" with scenarios {
  with_tool(() => {
    var studio = Studio.open([Script { nice: 19, threads: 2, frame: 50 }, rival(8)])
    advice = studio.measure("100 200").stdout.cut_text("\n200 script\n").0
    studio.pass(250)
    expect studio.follow(advice) == 0 and is_about(studio.share_over(300, 100), 25)
  })
}

test "a plan for threads that are started for each frame works after they've ended" with scenarios {
  with_tool(() => {
    var studio = Studio.open([Script { kind: :threads, threads: 3 }, rival(7)])
    result = studio.measure("100 200 --split 1:1")
    expect_predicted(result, [(100, 75), (200, 25)])
    expect result.stdout.contains("""
      To come close to the requested split, run:
          # Lowers what starts the frames of 100 script, and so its later frames.
          renice 5 -p 100
          # Lowers the current frame too. If that has ended, renice may complain of a
          # missing thread, which does no harm.
          renice 5 -p 1009 1010 1011

      Job
      """)

    studio.pass(100)
    expect studio.follow(result.stdout) == 3
    studio.pass(100)
    expect is_about(studio.share_over(300, 100), 50)
  })
}

test "a script that adds to its nice value is lowered by less than its frames" with scenarios {
  with_tool(() => {
    var studio = Studio.open([Script { adds: 5 }, rival(7)])
    result = studio.measure("100 200 --split 1:9 --changes 1")
    expect_predicted(result, [(100, 25), (200, 75)])
    expect studio.follow(result.stdout) == 0
    expect studio.tasks.map(task => (task.id, task.nice)) == [(100, 5), (200, 0), (1003, 10)]
    expect is_about(studio.share_over(300, 100), 10)
  })
}

test "a session that a frame made for itself is never lowered" with scenarios {
  with_tool(() => {
    var studio = Studio.open([Script { nice: each(0, 19), kind: :session }, rival(8)])
    result = studio.measure(each("100 200", "100 200 --split 1:3"))
    expect_predicted(result, [(100, 50), (200, 50)])
    expect row(result, 100).starts_with("100 script each frame's session (nice 0) 1.0 ")
    expect prose(result).contains(
      "within each frame's session, where nothing else is waiting for time. "
        + "Each frame starts a session of its own, so no change would last. 200 script "
    )
    expect not result.stdout.contains("renice") and not result.stdout.contains("/proc/1")
  })
}

test "a control group is only lowered if one frame after another joins it" with scenarios {
  with_tool(() => {
    for name in ["shared", "1000", "1001", "1002", "1003"] {
      write_file("/sys/fs/cgroup/{name}/cpu.weight", "100\n")
    }

    (control_group, ending) = each(
      (ControlGroup.one_for_all, "echo 32 > /sys/fs/cgroup/shared/cpu.weight"),
      (ControlGroup.one_each, "a control group of its own, so no change would last."),
    )
    var studio = Studio.open([Script { control_group }, rival(8)])
    expect prose(studio.measure("100")).ends_with(ending)
  })
}

test "a job that nothing lasting would lower is told why" with scenarios {
  (script, processors, why) = each(
    (Script { nice: 19, adds: -19 }, 1, "its starter can't be reniced far enough."),
    (Script {}, 2, "it would get about as much at the lowest priorities."),
  )
  with_tool(() => {
    var studio = Studio.open([script, rival(7)], processors)
    expect prose(studio.measure("100")).ends_with("No lasting change would lower it, because {why}")
  })
}

test "a chosen value is what later frames run at, whatever their script adds" with scenarios {
  with_tool(() => {
    var studio = Studio.open([Script { adds: 5 }, rival(7)])
    advice = section(studio.measure("100 200 --nice 10"), 100)
    expect advice == """
      100 script
        It works frame by frame. Its starter is 100 script.
        Nice 5 is working. At nice 0 the job would get 0.50.
        At nice 10 it would get 0.10:
          # Lowers what starts the frames of 100 script, and so its later frames.
          renice 5 -p 100
          # Lowers the current frame too. If that has ended, renice may complain of a
          # missing thread, which does no harm.
          renice 10 -p 1003

      """
    expect studio.follow(advice) == 0 and is_about(studio.share_over(300, 100), 10)
    expect section(studio.measure("100 200 --nice 10"), 100).ends_with("It's at nice 10 already.\n")
  })
}

test "a script that works between its frames is told where its threads would be" with scenarios {
  with_tool(() => {
    var studio = Studio.open([Script { adds: 5, pause: 50, works_in_pauses: true }, rival(7)])
    result = studio.measure("100 --nice 12")
    expect prose(result).contains(
      "It would be at nice 12 to 17, because its threads move together. "
        + "At nice 12 it would get 0.04:"
    )
    expect studio.follow(result.stdout) == 0 and is_about(studio.share_over(300, 100), 4)
  })
}

test "a script that can't take its frames to the chosen value gets no command" with scenarios {
  with_tool(() => {
    var studio = Studio.open([Script { nice: 5, adds: -5 }, rival(7)])
    expect prose(studio.measure("100 --nice 15"))
      .ends_with("There's no command for nice 15, because its starter can't be reniced far enough.")
  })
}

test "a script whose frames start sessions is offered its renice, which lasts" with scenarios {
  with_tool(() => {
    var studio = Studio.open([Script { kind: :session }, rival(8)])
    result = studio.measure("100 --nice 10")
    expect result.stdout.contains("\n  At nice 10 it would get 0.50:\n")
    expect result.stdout.contains("\n    renice 10 -p 100\n")
    expect prose(result)
      .ends_with("Each frame starts a session of its own, so no change to that would last.")
  })
}

test "work that's too brief to follow is offered its renice without a figure" with scenarios {
  with_tool(() => {
    var studio = Studio.open([Script { frame: 1 }, rival(8)])
    expect section(studio.measure("100 200 --margin 100 --nice 10"), 100).ends_with(
      "\n  There's no telling what it would get at nice 10, but this sets it:\n"
        + "    renice 10 -p 100 {studio.next_id - 1}\n"
    )
  })
}

test "later frames get what a remedy or a plan promised, whenever it's run" (
  renders: [Render; 2],
  rival_session: Session,
  split: (u8, u8)?,
  head_start: HeadStart,
  delay: u8,
) with scenarios {
  with_tool(() => {
    scripts: List<Script> = [
      renders[0].script(100),
      renders[1].script(300),
      rival(rival_session + 1),
    ]
    var studio = Studio.open(scripts, head_start: head_start)
    option = split.map(parts => "--split {Int(parts.0) + 1}:{parts.1}") else ""
    result = studio.measure("100 300 {option}")
    expect result.exit_code == 0

    (_, some(advice)) = result.stdout.cut_text("within the margin") else panic("{result.stdout}")
    commands = if split is none { advice.cut_text("\n300 script\n").0 } else { advice }
    promises: List<(Int, Text)> = if split is none {
      promise = remedy_share(commands) else return
      [(100, promise)]
    } else {
      [100, 300].map(job => (job, planned_share(result, job) else panic("{result.stdout}")))
    }

    // Nothing is named that had ended, and what ends later is warned of.
    var at_once = copy studio
    expect at_once.follow(commands) == 0
    studio.pass(delay)
    if studio.follow(commands) > 0 { expect commands.contains("may complain") }

    studio.pass(150)
    for (job, promise) in promises { expect comes_true(promise, studio.share_over(300, job)) }
  })
}

test "later frames run at the chosen value and get what was offered, whenever it's run" (
  renders: [Render; 2],
  rival_session: Session,
  nice: ChosenNice,
  head_start: HeadStart,
  delay: u8,
) with scenarios {
  with_tool(() => {
    script = renders[0].script(100)
    var studio = Studio.open(
      [script, renders[1].script(300), rival(rival_session + 1)],
      head_start: head_start,
    )
    result = studio.measure("100 300 --nice {nice}")
    expect result.exit_code == 0

    advice = section(result, 100)
    now = min(script.nice + script.adds, 19)
    expect advice.contains("It's at nice {nice} already.") == (now == nice)
    expect (offered_share(advice, nice) is not none) == (now < nice <= 19 + script.adds)
    promise = offered_share(advice, nice) else {
      expect not advice.contains("\n    ")
      return
    }

    var at_once = copy studio
    expect at_once.follow(advice) == 0
    studio.pass(delay)
    if studio.follow(advice) > 0 { expect advice.contains("may complain") }

    studio.pass(150)
    expect comes_true(promise, studio.share_over(300, 100))
    while not studio.tasks.any(task => task.script == 100 and task.is_frame) { studio.pass(1) }
    expect studio.tasks.all(task => task.script != 100 or not task.is_frame or task.nice == nice)
  })
}

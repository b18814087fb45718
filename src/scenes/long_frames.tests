// Frames that outlast the measurement, and renices that were made during one.
import server/scenarios
import ../fake_studio { HeadStart, Script, Studio, rival }
import ../main { with_tool }
import ../offer { ChosenNice }
import ../reports {
  comes_true, expect_predicted, is_about, offered_share, planned_share, prose, row, section,
}

// Its frames take 10s, and each works in one new thread after another.
const relay = Script { frame: 1000, relay: 100 }

// Only a pool's short frames can show what a long one added before its script was reniced.
type LongFrame = alone | in_a_pool(adds: ChosenNice, has_relay: Bool)

test "a long frame that was started by nice gets a steady job's advice, and a warning"
    with scenarios {
  with_tool(() => {
    var studio = Studio.open([Script { adds: 5, frame: 3000 }, rival(7)])
    result = studio.measure("100 200")
    expect_predicted(result, [(100, 25), (200, 75)])
    expect row(result, 100).starts_with("100 script session 7 (nice 0) 1 5 ")
    expect result.stdout.contains("""
      100 script
        Nice 5 is working. At nice 0 the job would get 0.50.
        This would bring it down to 0.12:
          renice 9 -p 100 1000
        Warning: its busy threads were started by 100 script, which is at nice 0. A
        later frame would start from that value, plus whatever the script adds, so
        these figures only hold for the current frame.

      200 script
      """)
    expect prose(studio.measure("100 200 --split 1:9")).contains("Warning: its busy threads")
  })
}

test "a long frame's offer keeps its warning" with scenarios {
  with_tool(() => {
    var studio = Studio.open([Script { adds: 5, frame: 3000 }, rival(7)])
    expect studio.measure("100 --nice 10").stdout
      .contains("  At nice 10 it would get 0.10:\n    renice 10 -p 100 1000\n  Warning: its busy")
    expect studio.measure("100 --nice 5").stdout
      .contains("  It's at nice 5 already.\n  Warning: its busy")
  })
}

test "there's no warning unless a process of the job started a frame at a higher nice value"
    with scenarios {
  (script, jobs) = each(
    (Script { nice: 5, frame: 3000 }, "100"),
    (Script { adds: 5, frame: 3000, kind: :threads }, "100"),
    (Script { adds: 5, frame: 3000 }, "1000"),
    (Script { adds: 5, frame: 3000 }, "100 1000"),
    (Script { adds: 5 }, "100"),
  )
  with_tool(() => {
    var studio = Studio.open([script, rival(7)])
    result = studio.measure(jobs)
    expect result.exit_code == 0 and not result.stdout.contains("Warning")
  })
}

test "a long frame that was reniced gets the warning, though its threads come and go"
    with scenarios {
  with_tool(() => {
    arguments = each("100 200", "100 200 --nice 10")
    var studio = Studio.open([relay, rival(7)])
    expect not studio.measure(arguments).stdout.contains("Warning")

    studio.renice(10, task => task.is_frame)
    expect prose(studio.measure(arguments)).contains("only hold for the current frame. 200 script")
  })
}

test "a pool's long frame gets the warning if it's nicer than the short ones" with scenarios {
  with_tool(() => {
    var studio =
      Studio.open([Script { adds: 5 }, Script { adds: 5, frame: 800, slot: 1 }, rival(7)])
    expect not section(studio.measure("100"), 100).contains("Warning")

    studio.renice(10, task => task.slot == 1)
    expect section(studio.measure("100"), 100).contains("Warning")
  })
}

test "a long frame's script is lowered with it, if nothing was reniced" with scenarios {
  with_tool(() => {
    var studio = Studio.open([relay, rival(7)])
    advice = section(studio.measure("100 200 --nice 10"), 100)
    expect offered_share(advice, 10) == "0.10" and studio.follow(advice) == 0
    for _ in 0..3 { expect is_about(studio.share_over(500, 100), 10) }
  })
}

test "a script that was reniced during a long frame is told what that missed" with scenarios {
  with_tool(() => {
    var studio = Studio.open([relay, rival(7)])
    studio.renice(10, task => task.id == 100)
    expect section(studio.measure("100 200"), 100) == """
      100 script
        It works frame by frame. Its starter is 1000 render. An earlier renice missed
        part of it, which seems to be a long frame. Every job's suggestions are for
        later frames, which will have that renice.
        Nice 10 missed 1 busy thread. Each thread has its own nice value, and renice
        changes only those that it's given. With all of them at 10, the job would get
        0.10.
        This would bring it down to 0.10:
          # Lowers the current frame too. If that has ended, renice may complain of a
          # missing thread, which does no harm.
          renice 10 -p 1000
          renice 10 -p 1004

      """

    // With room for just one change, the plan is for later frames.
    expect studio.follow(studio.measure("100 200 --split 1:1 --changes 1").stdout) == 0
    expect [100, 1000, 200].map(id => studio.nice_of(id)) == [10, 0, 10]
  })
}

test "a script that was reniced during a long frame stays there, and the frame is lowered"
    with scenarios {
  with_tool(() => {
    var studio = Studio.open([relay, rival(7)])
    studio.renice(10, task => task.id == 100)
    if each(true, false) {
      advice = section(studio.measure("100 200 --nice 10"), 100)
      expect offered_share(advice, 10) == "0.10" and studio.follow(advice) == 0
    } else {
      expect studio.follow(studio.measure("100 200 --split 1:9").stdout) == 0
    }

    expect studio.tasks.all(task => task.nice == if task.script == 100 { 10 } else { 0 })
    for _ in 0..3 { expect is_about(studio.share_over(500, 100), 10) }
  })
}

test "a reniced pool stays there too, and its one long frame is lowered" with scenarios {
  with_tool(() => {
    short = Script { kind: each(:process, :threads) }
    var studio = Studio.open([short, Script { ..short, frame: 800, slot: 1 }, rival(7)])
    studio.renice(10, task => task.id == 100)
    advice = section(studio.measure("100 200 --nice 10"), 100)
    expect offered_share(advice, 10) == "0.18" and studio.follow(advice) == 0
    expect studio.tasks.all(task => task.nice <= 10)
    for _ in 0..3 { expect is_about(studio.share_over(300, 100), 18) }
  })
}

test "a long frame that's no nicer than its script is taken to have added nothing" with scenarios {
  with_tool(() => {
    var studio = Studio.open([Script { ..relay, adds: 5 }, rival(7)])
    studio.renice(10, task => task.id == 100)
    advice = section(studio.measure("100 200 --nice 15"), 100)
    expect offered_share(advice, 15) == "0.03" and studio.follow(advice) == 0
    expect studio.tasks.all(task => task.nice == if task.script == 100 { 15 } else { 0 })
  })
}

test "a renice counts once if the long frame ends during the measurement" with scenarios {
  with_tool(() => {
    var studio = Studio.open([Script { ..relay, pause: 50 }, rival(7)], head_start: 710)
    studio.renice(10, task => task.id == 100)
    expect section(studio.measure("100 --nice 10"), 100).ends_with("It's at nice 10 already.\n")
  })
}

test "a renice counts once if it took in the script and the frame's first thread" with scenarios {
  with_tool(() => {
    var studio = Studio.open([Script {}, Script { frame: 800, threads: 2, slot: 1 }, rival(7)])
    studio.renice(10, task => task.id == 100 or task.id == 1001)
    expect studio.follow(studio.measure("100 --nice 10").stdout) == 0
    expect studio.tasks.all(task => task.script != 100 or task.nice == 10)
  })
}

test "a reniced script is only lowered as far as later frames need, and they get what was offered" (
  shape: LongFrame,
  reniced: ChosenNice,
  nice: ChosenNice,
  head_start: HeadStart,
) with scenarios {
  with_tool(() => {
    adds = if shape is :in_a_pool(added, _) { added } else { 0 }
    long = Script {
      adds,
      frame: 700,
      relay: if shape is :in_a_pool(_, false) { none } else { 100 },
    }

    var scripts: List<Script> = [long, rival(7)]
    if shape is not :alone { scripts.push(Script { adds, slot: 1 }) }
    var studio = Studio.open(scripts, head_start: head_start)
    studio.renice(reniced, task => task.id == 100)

    advice = section(studio.measure("100 200 --nice {nice}"), 100)
    expect studio.follow(advice) == 0 and studio.nice_of(100) == max(reniced, nice - adds)

    promise = offered_share(advice, nice)
    expect (promise is not none) == (adds < nice and min(reniced + adds, 19) <= nice)
    some(figure) = promise else return
    for _ in 0..3 { expect comes_true(figure, studio.share_over(300, 100)) }
  })
}

test "a plan for a reniced script comes true in its long frame, and in the next" (
  reniced: ChosenNice,
  parts: (u8, u8),
) with scenarios {
  with_tool(() => {
    var studio = Studio.open([Script { ..relay, frame: 700 }, rival(7)])
    studio.renice(reniced, task => task.id == 100)
    result = studio.measure("100 200 --split {Int(parts.0) + 1}:{parts.1}")
    promise = planned_share(result, 100) else panic("{result.stdout}")
    expect studio.follow(result.stdout) == 0
    for _ in 0..3 { expect comes_true(promise, studio.share_over(300, 100)) }
  })
}

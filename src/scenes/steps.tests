// Scripts that run one program at several nice values in turn.
import server/scenarios
import ../fake_studio { HeadStart, Script, Studio, rival }
import ../main { with_tool }
import ../offer { ChosenNice }
import ../reports {
  comes_true_within_margin, is_about, offered_share, planned_share, prose, section,
}

type StepTicks = Int where 50 <= it <= 250
type Seconds = Int where 3 <= it <= 6

test "two steps with one name keep their nice values, whichever ran last" with scenarios {
  with_tool(() => {
    var studio = Studio.open([Script { then_adds: 10 }, rival(7)], head_start: each(37, 137))
    offered = studio.measure("100 200 --nice 10 --over 4s")
    expect offered_share(section(offered, 100), 10) == "0.06"

    report = studio.measure("100 200 --split 1:1 --over 4s").stdout
    expect studio.follow(report) == 0 and studio.nice_of(200) == 5
    expect is_about(studio.share_over(800, 100), 50)
  })
}

test "a frame from before its script's renice isn't taken for a step" with scenarios {
  with_tool(() => {
    var studio = Studio.open([Script { adds: 5, frame: each(100, 200) }, rival(7)])
    studio.renice(5, task => task.id == 100)
    expect section(studio.measure("100 --nice 10"), 100).ends_with("It's at nice 10 already.\n")
  })
}

test "however two steps fall in the measurement, a plan comes true or nothing is promised" (
  adds: [ChosenNice; 2],
  step: StepTicks,
  over: Seconds,
  head_start: HeadStart,
) with scenarios {
  with_tool(() => {
    script = Script { adds: adds[0], then_adds: adds[1], frame: step }
    var studio = Studio.open([script, rival(7)], head_start: head_start)
    result = studio.measure("100 200 --split 1:1 --over {over}s")
    expect result.exit_code == 0
    some(promise) = planned_share(result, 100) else {
      expect prose(result).contains("No advice, as") and adds[0] != adds[1]
      return
    }

    _ = studio.follow(result.stdout)
    studio.pass(step)
    expect comes_true_within_margin(promise, studio.share_over(4 * step, 100))
  })
}

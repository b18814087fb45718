// Jobs whose own process only starts others, and waits for them.
import server/scenarios
import ../fake_studio { Script, Studio, rival, steady }
import ../main { with_tool }
import ../reports { cell, expect_predicted, is_about, offered_share, prose, row, section }

const waiting = Script { frame: 0, pause: 1_000_000 }

fn renderer(id: Int, session: Int = 7) -> Script {
  Script { ..steady(id, session: session), parent: waiting.id }
}

test "two loops in the background are both starters, and are lowered with their script"
    with scenarios {
  with_tool(() => {
    loops = [110, 120].map(id => Script { id, parent: waiting.id })
    var studio = Studio.open([waiting, loops[0], loops[1], rival(7)])
    result = studio.measure("100 200 --nice 10")
    expect cell(result, 100, :busy_threads) == "2.0" and cell(result, 100, :predicted) == "0.67"
    expect prose(result).contains("Its starters are 110 script and 120 script.")

    advice = section(result, 100)
    expect offered_share(advice, 10) == "0.18"
    expect advice.contains("its later frames.\n    renice 10 -p 100 110 120\n")
    expect studio.follow(advice) == 0 and is_about(studio.share_over(300, 200), 82)
  })
}

test "a renderer that's named too is a job of its own, and is left out of its script's offer"
    with scenarios {
  with_tool(() => {
    var studio = Studio.open([waiting, renderer(110), renderer(120), rival(7)])
    result = studio.measure("100 110 200 --nice 5")
    expect_predicted(result, [(100, 33), (110, 33), (200, 33)])
    for (job, ids) in [(100, "100 120"), (110, "110"), (200, "200")] {
      expect section(result, job).ends_with("it would get 0.14:\n    renice 5 -p {ids}\n")
    }
  })
}

test "a job with a renderer in another session competes in both" with scenarios {
  with_tool(() => {
    var studio = Studio.open([waiting, renderer(110), renderer(120, session: 8), rival(7)])
    result = studio.measure("100 200")
    expect row(result, 100).starts_with("100 script 2 groups 2 ")
    expect_predicted(result, [(100, 75), (200, 25)])
  })
}

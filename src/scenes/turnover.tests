// Work that begins or ends during the measurement.
import server/scenarios { CommandResult }
import ../fake_studio { Script, Studio, rival, steady }
import ../main { with_tool }
import ../offer { ChosenNice }
import ../reports { comes_true_within_margin, offered_share, planned_share, prose, section }

// Does one frame of this many ticks, from that tick of the first measurement.
fn once(from: Int, ticks: Int = 100_000) -> Script {
  Script { begins: 37 + from, frame: ticks, pause: 100_000 }
}

fn is_told_to_ask_again(result: CommandResult) -> Bool {
  result.exit_code == 0
    and prose(result).contains("No advice, as work began during the measurement")
    and prose(result).contains("ask again")
    and not result.stdout.contains("\n  ")
}

type Midway = Int where 40 <= it <= 260

type Turnover = starts | ends | wakes | starts_frames | comes_and_goes

fn Turnover.script(self, tick: Midway) -> Script {
  match self {
    :starts => once(from: tick)
    :ends => once(from: -30, ticks: 30 + tick)
    :wakes => Script { ..steady(100), begins: 37 + tick }
    :starts_frames => Script { frame: 50, begins: 37 + tick }
    :comes_and_goes => once(from: 20, ticks: tick)
  }
}

test "a job that has just begun doesn't get its rival reniced" with scenarios {
  with_tool(() => {
    var studio = Studio.open([once(from: 150), rival(7)])
    expect is_told_to_ask_again(studio.measure("100 200 --split 1:1"))
    expect studio.measure("100 200 --split 1:1").stdout.contains("already close")
  })
}

test "a job isn't promised the time before its rival began" with scenarios {
  with_tool(() => {
    var studio = Studio.open([once(from: 200), rival(7)])
    expect is_told_to_ask_again(studio.measure("200 --nice 10"))
    expect offered_share(studio.measure("200 --nice 10").stdout, 10) == "0.10"
  })
}

test "a gap that's left by a job's waking up is put down to that" with scenarios {
  with_tool(() => {
    var studio = Studio.open([Turnover.wakes.script(150), rival(7)])
    result = studio.measure("100 200 --split 1:1")
    expect result.exit_code == 1
    expect result.stdout.ends_with("Some work began during the measurement, so please ask again.\n")
  })
}

test "frames that pause for as long as they work still get their advice" with scenarios {
  with_tool(() => {
    var studio =
      Studio.open([Script { frame: 50, pause: 50 }, rival(7)], head_start: each(1, 45, 51, 95))
    expect offered_share(studio.measure("100 200 --nice 10").stdout, 10) == "0.05"
  })
}

test "work that begins on a spare processor doesn't cost the advice" with scenarios {
  with_tool(() => {
    var studio = Studio.open([once(from: 150), rival(7)], processors: 2)
    expect offered_share(studio.measure("200 --nice 10").stdout, 10) == "1.00"
  })
}

test "work that's too small to move a figure doesn't cost the advice" (
  turnover: Turnover,
  tick: Midway,
) with scenarios {
  with_tool(() => {
    small = Script { ..turnover.script(tick), nice: 19 }
    paused = Script { id: 300, frame: 50, pause: 50 }
    var studio = Studio.open([small, rival(7), paused, steady(400)])
    result = studio.measure("200 300 --nice 3")
    expect [200, 300].all(job => offered_share(section(result, job), 3) is not none)
  })
}

test "whatever starts or ends meanwhile, a figure that's given comes true within the margin" (
  turnover: Turnover,
  tick: Midway,
  nices: [ChosenNice; 2],
  is_named: Bool,
) with scenarios {
  with_tool(() => {
    var studio = Studio.open([Script { ..turnover.script(tick), nice: nices[0] }, rival(7)])
    result = studio.measure(if is_named { "100 200 --split 1:1" } else { "200 --nice {nices[1]}" })
    some(promise) = (planned_share(result, 200) else offered_share(result.stdout, nices[1])) else {
      expect result.exit_code != 2 and not result.stdout.contains("\n    ")
      return
    }

    _ = studio.follow(result.stdout)
    expect comes_true_within_margin(promise, studio.share_over(300, 200))
  })
}

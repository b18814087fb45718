// Jobs that wait for a processor nearly all the time.
import server/scenarios
import ../fake_studio { HeadStart, Script, Studio, steady }
import ../main { with_tool }
import ../reports { cell, comes_true, offered_share, prose, section }

type RivalThreads = Int where 1 <= it <= 16
type BurstMillis = Int where 1 <= it <= 9

test "a job that's starved at nice 19 wants a processor, though it sleeps for an instant"
    with scenarios {
  with_tool(() => {
    starved = Script { ..steady(200, nice: 19), burst: 0.5 }
    var studio = Studio.open([steady(100, threads: 4), starved])
    for _ in 0..10 {
      result = studio.measure("100 200 --nice 19")
      expect cell(result, 200, :busy_threads) == "1"
      expect section(result, 100).contains("Nice would work.")
      expect offered_share(section(result, 100), 19) == "0.80"
    }
  })
}

test "a job that's always waiting is busy, and its rival gets what it's offered" (
  threads: RivalThreads,
  burst: BurstMillis,
  has_frames: Bool,
  head_start: HeadStart,
) with scenarios {
  with_tool(() => {
    work = if has_frames { Script { id: 200, frame: 150 } } else { steady(200) }
    starved = Script { ..work, nice: 19, burst: F64(burst) / 10.0 }
    var studio = Studio.open([steady(100, threads: threads), starved], head_start: head_start)
    result = studio.measure("100 200 --nice 19")
    expect not prose(result).contains("hardly using")
    expect not prose(result).contains("nothing else is waiting")

    _ = studio.follow(section(result, 100))
    promise = offered_share(section(result, 100), 19) else panic("{result.stdout}")
    expect comes_true(promise, studio.share_over(300, 100))
  })
}

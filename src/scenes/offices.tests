// Generated machines with steady jobs, on which a fake shell runs the advice.
import server/scenarios
import ../fake_proc { Running }
import ../fake_shell { World }
import ../main { with_tool }
import ../offer { ChosenNice }
import ../priority { CpuWeight, Nice }
import ../proc_files { SchedulingPolicy }
import ../reports { cell, hundredths, offered_share, planned_share, remedy_share, section }
import ../verdict { Percent }

type Session = Int where 0 <= it <= 2

// The last one's name needs quoting, and has a command in it for a careless reader of the report.
table Place | path: Str {
  top       | "/"
  outer     | "/a"
  inner     | "/a/b"
  quoted    | "/it's $HOME;{" ".repeat(80)}renice -20 -p 400"
}

data Member {
  session: Session,
  place: Place,
  policy: SchedulingPolicy,
  nices: [Nice; 2],
  is_asleep: Bool,
}

// Processes 100 and 200 are the jobs, 300 is a child of the first, and 400 is other work.
data Office { members: [Member; 4], session_nices: [Nice; 3], weights: [CpuWeight; 3] }

// Only real-time threads get any time, so no gap can be more than the jobs' combined prediction.
fn Office.world(self) -> World {
  processes = List.filled_by(4, at => {
    Member { session, place, policy, nices, is_asleep } = @members[at]
    Running {
      id: 100 * (at + 1),
      parent: if at == 2 { 100 } else { 1 },
      percent: if policy is :fifo and not is_asleep { 10 } else { 0 },
      is_starved: not is_asleep,
      session,
      session_nice: @session_nices[session],
      policy,
      cgroup: "0::{place.path}",
      nices: nices.map(nice => Int(nice)),
    }
  })

  weights = List.filled_by(3, at => (Text(Place.all[at + 1].path), Int(@weights[at])))
  World { processes, weights: Map.of_pairs(weights) }
}

const trusting = "100 200 --margin 100"

type ThreadPercent = Int where 0 <= it <= 100

test "each remedy lowers its own job, by as much as it says" (office: Office) with scenarios {
  with_tool(() => {
    before = office.world()
    result = before.measure(trusting)
    expect result.exit_code == 0

    for (job, processes) in [(100, [100, 300]), (200, [200, 200])] {
      advice = section(result, job)
      promise = remedy_share(advice) else continue
      var after = copy before
      after.follow(advice, processes)
      expect after != before
      expect cell(after.measure(trusting), job, :predicted) == promise
    }
  })
}

test "a plan lowers only the jobs, step by step, to the shares that it says" (
  office: Office,
  parts: (u8, u8),
) with scenarios {
  with_tool(() => {
    var world = office.world()
    result = world.measure("{trusting} --split {Int(parts.0) + 1}:{parts.1}")
    expect result.exit_code == 0

    (_, some(advice)) = result.stdout.cut_text("within the margin") else panic("{result.stdout}")
    world.follow(advice, [100, 200, 300])
    again = world.measure(trusting)
    for job in [100, 200] {
      expect planned_share(result, job) == cell(again, job, :predicted)
    }
  })
}

test "an offer sets just its own job's threads to the chosen value, and gives what it says" (
  office: Office,
  nice: ChosenNice,
) with scenarios {
  with_tool(() => {
    before = office.world()
    usual = before.measure(trusting)
    result = before.measure("{trusting} --nice {nice}")
    expect result.exit_code == 0
    expect result.stdout.cut_text("margin").0 == usual.stdout.cut_text("margin").0

    for (job, ids) in [(100, [100, 300]), (200, [200, 200])] {
      advice = section(result, job)
      usual_advice = section(usual, job)
      (explained, warning) = usual_advice.cut_text("  Warning:")
      expect advice.starts_with(explained.cut_text("  This would bring it down").0)
      expect advice.cut_text("  Warning:").1 == warning

      own = before.processes.filter(each => ids.has(each.id))
      busy = own.filter(each => each.is_starved)
      is_due = (if busy.is_empty() { own } else { busy }).any(each => {
        each.policy is :other | :batch and each.nices.any(value => value < nice)
      })

      var expected = copy before, after = copy before
      for edit process in expected.processes {
        if is_due and ids.has(process.id) and process.policy is :other | :batch {
          process.nices = process.nices.map(value => max(value, nice))
        }
      }

      after.follow(advice, ids)
      expect after == expected
      expect offered_share(advice, nice)
        == if is_due { some(cell(after.measure(trusting), job, :predicted)) } else { none }
    }
  })
}

test "beyond the margin, a report has the gaps and no advice" (
  office: Office,
  percents: [ThreadPercent; 4],
  margin: Percent,
  wants_split: Bool,
) with scenarios {
  with_tool(() => {
    var world = office.world()
    for at, percent in percents { world.processes[at].percent = percent }
    split = if wants_split { " --split 1:3" } else { "" }
    result = world.measure("100 200 --margin {margin}{split}")
    [_, shares, verdict_part, _, ..] =
      result.stdout.split_text("\n\n").list() else panic("{result.stdout}")

    // Every process has two threads, and the first job has two processes.
    measured = [2 * (percents[0] + percents[2]), 2 * percents[1]]
    predicted = [100, 200].map(job => hundredths(cell(result, job, :predicted)))
    allowed = max(predicted.sum() * margin / 100, 2)
    var gap_lines = ""
    for at, job in [100, 200] {
      expect hundredths(cell(result, job, :measured)) == measured[at]

      // The predictions were rounded, so a gap within 0.02 of the margin could go either way.
      gap = (measured[at] - predicted[at]).abs()
      is_named = verdict_part.contains("\n  {job} ")
      expect is_named == (gap > allowed) or (gap - allowed).abs() <= 2

      if not is_named { continue }
      shown = cell(result, job, :gap)
      direction = if shown.starts_with("-") { "less" } else { "more" }
      expect (hundredths(shown) - (measured[at] - predicted[at])).abs() <= 1
      gap_lines.add("  {job} render got {shown[1..]} {direction} than predicted.\n")
    }

    expect result.exit_code == if gap_lines.is_empty() { 0 } else { 1 }
    if gap_lines.is_empty() { return }

    (_, some(rest)) = result.stdout.cut_text("{shares}\n\n") else panic("{result.stdout}")
    stated = rest.lines()[1].trim_suffix(":")
    expect (hundredths(stated) - allowed).abs() <= 2
    expect rest == """
      No advice, as the measurements differ from the model by more than the margin of
      {stated}:
      {gap_lines}
      Work may have started, stopped or changed priority meanwhile, or be hidden from
      this user. Linux also can't always spread a few threads evenly over the
      processors. Try a longer --over, or accept a wider --margin.

      """
  })
}

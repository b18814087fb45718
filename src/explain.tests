import ./examples { Work, command_text, machine_with, sessions }

// Each of these is about job 0, on a machine with two sessions at nice 0.
fn reason_on(processors: Size, work: [Work]) -> Reason {
  explain(machine_with(processors, sessions([0, 0]), work), 0).reason
}

fn remedy_on(processors: Size, work: [Work]) -> Text? {
  example = machine_with(processors, sessions([0, 0]), work)
  remedy(example, 0).map(change => command_text(example, change))
}

const rival = Work { job: 1, groups: [1] }
const neighbor = Work { job: 1, groups: [0] }

test "nice does nothing between sessions, but lowering the session does" {
  work = [Work { job: 0, groups: [0], nice: each(0, 10, 19) }, rival]
  expect reason_on(1, work) is :alone_in_group
  expect remedy_on(1, work) == "echo 5 > /proc/100/autogroup"
}

test "a shell in the same session that wakes now and then is no rival" {
  work = [
    Work { job: 0, groups: [0], nice: 19 },
    Work { job: none, groups: [0], want: 12_000 },
    rival,
  ]
  expect reason_on(1, work) is :alone_in_group
}

test "a job's real-time helper doesn't rank it against other sessions" {
  helper = Work { job: 0, policy: :real_time, want: 50_000 }
  expect reason_on(1, [Work { job: 0, groups: [0], nice: 19 }, helper, rival]) is :alone_in_group
}

test "nothing helps while there are processors to spare" {
  work = [Work { job: 0, groups: [0], nice: 19 }, neighbor]
  expect reason_on(2, work) is :no_rival
  expect remedy_on(2, work) is none
}

test "a job that's pinned away from the others has no rival, however busy they are" {
  work = [Work { job: 0, nice: 19, pinned: [0] }, Work { job: 1, threads: 9, pinned: [1] }]
  expect reason_on(2, work) is :no_rival
}

test "nice works within a session" {
  expect reason_on(1, [Work { job: 0, groups: [0], nice: 5 }, neighbor])
    == :worked(Figure { what_if: :none_lowered, share: 500_000 })
  expect reason_on(1, [Work { job: 0, groups: [0] }, neighbor])
    == :needs_more(Figure { what_if: :all_at(19), share: 14_436 })
  expect remedy_on(1, [Work { job: 0, groups: [0] }, neighbor]) == "renice 5 -p 100"
}

test "a small step does nothing while the job still gets a whole processor" {
  work = [Work { job: 0, nice: 2 }, Work { job: 1, threads: 4, nice: 5 }]
  expect reason_on(4, work) is :needs_more(_)
}

test "renice on a process misses its other threads" {
  work = [
    Work { job: 0, nice: 5, want: 0 },
    Work { job: 0, threads: 2 },
    Work { job: 1, threads: 2 },
  ]
  expect reason_on(1, work) == :missed_threads(2, Figure { what_if: :all_at(5), share: 246_504 })
}

test "a sleeping helper with a low priority isn't taken for the job's" {
  example =
    machine_with(1, [], [Work { job: 0 }, Work { job: 0, nice: 19, want: 0 }, Work { job: 1 }])
  expect explain(example, 0).nice == 0
}

test "lowering both jobs cancels out" {
  expect reason_on(1, [Work { job: 0, nice: 10 }, Work { job: 1, nice: 10 }]) is :matched
}

test "a neighbor whose policy ignores its nice value doesn't cancel anything" {
  work = [Work { job: 0, nice: 19 }, Work { job: 1, nice: 19, threads: 2, policy: :idle }]
  expect reason_on(1, work) == :worked(Figure { what_if: :none_lowered, share: 994_174 })
}

test "nice 19 still outweighs the idle policy" {
  work = [Work { job: 0, nice: 19 }, Work { job: 1, threads: 4, policy: :idle }]
  expect reason_on(4, work) is :outweighs
}

test "a job may sleep, or have a policy that ignores nice" {
  expect reason_on(1, [Work { job: 0, nice: 19, want: 0 }, rival]) is :sleeping
  expect remedy_on(1, [Work { job: 0, nice: 19, want: 0 }, rival]) is none

  policy: Policy = each(:idle, :real_time)
  expect reason_on(1, [Work { job: 0, nice: 19, policy }, rival]) == :ignores_nice(policy)
}

test "if nothing halves the share, the remedy is what comes closest" {
  example = machine_with(1, sessions([17, 17]), [Work { job: 0, groups: [0] }, rival])
  expect remedy(example, 0) == Change.regroup(0, :session_nice(19))
}

test "a job with many threads that each do a little isn't asleep" {
  work = [Work { job: 0, groups: [0], threads: 200, want: 5000, nice: 19 }, rival]
  expect reason_on(1, work) is :alone_in_group
  expect remedy_on(1, work) == "echo 5 > /proc/100/autogroup"
}

test "a job that gets nothing isn't said to outweigh anything" {
  expect reason_on(1, [Work { job: 0, nice: 19 }, Work { job: 1, policy: :real_time }]) is :starved
}

type Session = Int where 0 <= it <= 1

// With few nice values to choose from, threads often have the same one.
table Lowering | nice: Nice {
  untouched    | 0
  lowered      | 10
  lowest       | 19
}

data Batch { session: Session, policy: Policy, lowering: Lowering }

// Returns job 0's share after its threads, and perhaps all others, are put at one nice value.
fn share_at(take example: Machine, nice: Nice, includes_others: Bool) -> Share {
  for edit thread in example.threads {
    if thread.job == 0 or includes_others { thread.nice = nice }
  }

  model.job_shares(example)[0]
}

test "a reason that's about the job's neighbors is true of them" (
  own: [(Session, Policy); 2],
  lowering: Lowering,
  others: [Batch; 2],
) {
  batches = own.map(((session, policy)) => Batch { session, policy, lowering }) + others
  work = List.filled_by(4, at => Work {
    job: at / 2,
    groups: if batches[at].policy is :real_time { [] } else { [batches[at].session] },
    policy: batches[at].policy,
    nice: batches[at].lowering.nice,
    want: if batches[at].policy is :real_time { 50_000 } else { 1_000_000 },
  })

  example = machine_with(1, sessions([0, 0]), work)
  beside = work[2..].filter(other => {
    not other.groups.is_empty() and work[..2].any(mine => mine.groups == other.groups)
  })

  share = model.job_shares(example)[0]
  match explain(example, 0).reason {
    :outweighs => expect not beside.is_empty()
    :matched => {
      // If the lowerings cancel out, then undoing them all changes nothing.
      expect not beside.is_empty() and beside.all(other => other.nice == lowering.nice)
      undone = share_at(example, 0, includes_others: true)
      expect (undone - share).abs() * 20 <= undone
    }
    else => {}
  }
}

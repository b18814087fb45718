import ./examples { Work, machine_with }
import ./machine { ThreadShare }

// Explains job 0, on one processor with no groups.
fn explained(work: [Work]) -> Text {
  example = machine_with(1, [], work)
  explanation_text(example, 0, explain.explain(example, 0))
}

expect explained([Work { job: 0, nice: 5 }])
  == "Nice 5 did nothing, because nothing else is waiting for the time that this job gets."

expect explained([Work { job: 0, want: 0 }])
  == "Nice would do nothing, because the job is hardly using a processor."

expect explained([Work { job: 0, nice: 5, policy: :idle }])
  == "Nice 5 did nothing, because the job runs under the idle scheduling policy, which ignores it."

expect explained([Work { job: 0, nice: 5 }, Work { job: 1, nice: 5 }])
  == "Nice 5 did nothing, because the threads that it's ranked against are at nice 5 too."

expect explained([Work { job: 0, nice: 5, threads: 9 }, Work { job: 1 }])
  == "Nice 5 is working. At nice 0 the job would get 0.90. "
    + "Each busy thread counts, and it has 9 against 1."

expect explained([Work { job: 0 }, Work { job: 1 }])
  == "Nice would work. At nice 19 the job would get 0.01."

expect explained([Work { job: 0, nice: 5 }, Work { job: 0 }, Work { job: 1 }])
  == "Nice 5 missed 1 busy thread. Each thread has its own nice value, and renice changes only "
    + "those that it's given. With all of them at 5, the job would get 0.40."

expect explained([Work { job: 0, policy: :real_time }])
  == "Nice would do nothing, because the job runs under a real-time scheduling policy, which "
    + "ignores it."

expect explained([Work { job: 0, nice: 19 }, Work { job: 1, policy: :real_time }])
  == "Nice 19 did nothing, because the job gets almost no time in any case."

expect explained([Work { job: 0, nice: 1 }, Work { job: 1, nice: 19 }])
  == "Nice 1 is too small a step to matter. At nice 19 the job would get 0.50."

expect explained([Work { job: 0, nice: 19, want: 500_000 }, Work { job: 1, policy: :idle }])
  == "Nice 19 did nothing, because even at nice 19 the job outweighs what's waiting beside it."

// A measurement may be a twentieth or two ticks too high.
fn is_plausible(ceiling: F64, measured: Int) -> Bool {
  F64(measured) / 1_000_000.0 * 0.95 <= ceiling + 0.025
}

test "the advice never puts a job's use below what was measured" (
  want: ThreadShare?,
  measured: ThreadShare,
) {
  var example = machine_with(2, [], [Work { job: 0, want: want else 0 }, Work { job: 1 }])
  example.jobs[0].measured = measured
  :agrees(advice) = verdict.judge(example, 1_000_000, :plan([9, 1], 1))
    else panic("the margin is a whole processor")

  text = render(example, advice).words().list().join(" ")
  if text.contains("hardly using a processor") { expect is_plausible(0.01, measured) }
  if text.cut_text("to use more than ").1 is some(rest) {
    expect is_plausible(rest[..4].to_float() else panic("{text}"), measured)
  }
}

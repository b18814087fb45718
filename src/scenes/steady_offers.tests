// What steady jobs are offered for --nice.
import server/scenarios { CommandResult }
import ../fake_proc { Running, measure }
import ../fake_studio { Studio, steady }
import ../main { with_tool }
import ../reports { expect_predicted, is_about, prose, section }

test "each job is offered the chosen nice value, with the other left as it is" with scenarios {
  with_tool(() => {
    var studio = Studio.open([steady(100), steady(200)])
    result = studio.measure("100 200 --nice 10")
    expect result == CommandResult {
      stdout: """
        Measured for 3s, with 1.00 processors available. Shares are in processors.

        Job         Competes in         Busy threads  Nice  Predicted  Measured   Gap
        100 script  session 7 (nice 0)             1     0       0.50      0.50  0.00
        200 script  session 7 (nice 0)             1     0       0.50      0.50  0.00
        other work                                               0.00

        The measurements are within the margin of 0.05.

        100 script
          Nice would work. At nice 19 the job would get 0.01.
          At nice 10 it would get 0.10:
            renice 10 -p 100

        200 script
          Nice would work. At nice 19 the job would get 0.01.
          At nice 10 it would get 0.10:
            renice 10 -p 200

        """,
    }

    expect studio.follow(section(result, 100)) == 0
    expect is_about(studio.share_over(300, 100), 10) and is_about(studio.share_over(300, 200), 90)
  })
}

test "a chosen value that does nothing is still offered, and no session is" with scenarios {
  with_tool(() => {
    var studio = Studio.open([steady(100), steady(200, session: 8)])
    result = studio.measure("100 200 --nice 10")
    for (job, session) in [(100, 7), (200, 8)] {
      expect section(result, job) == """
        {job} script
          Nice would do nothing. Linux divides time among groups first, and nice only
          ranks the threads within session {session}, where nothing else is waiting for time.
          At nice 10 it would get 0.50:
            renice 10 -p {job}

        """
    }
  })
}

test "an offer goes by the job's threads and their nice values" with scenarios {
  (job, nice, predicted, first, second) = each(
    (steady(100, threads: 3), 5, 75, "0.50:\n    renice 5 -p 100 101 102", "0.10"),
    (steady(100, nice: 5), 19, 25, "0.01:\n    renice 19 -p 100", "0.04"),
  )
  with_tool(() => {
    var studio = Studio.open([job, steady(200)])
    result = studio.measure("100 200 --nice {nice}")
    expect_predicted(result, [(100, predicted), (200, 100 - predicted)])
    expect section(result, 100).ends_with("\n  At nice {nice} it would get {first}\n")
    expect section(result, 200)
      .ends_with("\n  At nice {nice} it would get {second}:\n    renice {nice} -p 200\n")
  })
}

test "a job that's at the chosen value or beyond it is told so, and gets no command"
    with scenarios {
  (nice, told, rivals_share) = each(
    (10, "It's at nice 10 already.", "0.50"),
    (
      15,
      "It's at nice 15. There's no command for nice 10, because that would raise a\n  priority.",
      "0.75",
    ),
  )
  with_tool(() => {
    var studio = Studio.open([steady(100, nice), steady(200)])
    result = studio.measure("100 200 --nice 10")
    expect result.exit_code == 0 and section(result, 100) == """
      100 script
        Nice {nice} is working. At nice 0 the job would get 0.50.
        {told}

      """
    expect section(result, 200)
      .ends_with("\n  At nice 10 it would get {rivals_share}:\n    renice 10 -p 200\n")
  })
}

test "an offer says what it leaves alone, and a job that's asleep gets one too" with scenarios {
  (job, ending) = each(
    (
      Running { id: 100, percent: 100, nices: [0, 15] },
      "It would be at nice 10 to 15, because no thread is raised. "
        + "At nice 10 it would get 2.00: renice 10 -p 100",
    ),
    (
      Running { id: 100, percent: 100, policy: :idle },
      "There's no command for nice 10, because its scheduling policy ignores it.",
    ),
    (Running { id: 100, percent: 0 }, "At nice 10 it would get 0.00: renice 10 -p 100"),
  )
  with_tool(() => {
    expect prose(measure([job], "100 --nice 10")).ends_with(ending)
  })
}

// why-nice PID...
//
// Measures the jobs, and compares their shares of the processors with the model's.
import cli
import io
import system
import ./kernel_files { Malformed }
import ./limits { TangledAffinities }
import ./observe { ObserveError }
import ./report
import ./sample { NoStatistics }
import ./verdict { Percent }

// Asking changes nothing on the machine.
claim never uses files except [files.read]
claim never uses programs

type ProcessId = Int where it > 0, "isn't a process ID"

type Jobs = List<ProcessId>
  where it.size > 0 and Set.of(it).size == it.size, "needs at least one process, and none twice"

type Period = Duration where it >= 1s, "has to be at least 1s, as the kernel counts in ticks"

// Predicts the jobs' shares of the processors, and explains what nice does for each.
data Options {
  jobs: Jobs,           // a process, which stands for its threads and its descendants too
  over: Period = 3s,    // how long to measure for
  margin: Percent = 5,  // the largest gap to accept, as a percentage of the jobs' combined share
}

Options is cli.Cli {
  jobs as "PID", over as "--over TIME", margin as "--margin PERCENT"
}

fn report_error(exit_code: u8, message: Str) -> u8 {
  io.report(exit_code, "why-nice: {system.unquoted_line(message)}")
}

fn main() -> u8 {
  options = cli.read<Options>("why-nice") catch e { return cli.report(e) }
  machine = observe.observe(options.jobs.map(job => Int(job)), options.over) catch e {
    return report_error(2, match e {
      ObserveError(:no_such_process(id)) => "no running process has the ID {id}"
      ObserveError(:job_ended(id)) => "process {id} ended while it was being measured"
      ObserveError(:interrupted) => "the measurement was interrupted"
      NoStatistics(_) => "this needs Linux's /proc, with schedstat files (CONFIG_SCHED_INFO)"
      TangledAffinities(_) => "the threads' processor affinities overlap in too many ways to model"
      Malformed(file) => "{file.path} isn't in the expected format"
      io.Error(error) => error.unquoted()
    })
  }

  margin = verdict.margin(machine, options.margin)
  judged = verdict.judge(machine, margin)
  text = report.render(machine, options.over, margin, judged)
  io.with_stdout(print => print(text)) catch e {
    return report_error(3, "the output is incomplete: {e.text()}")
  }

  if judged is :disagrees(_) { 1 } else { 0 }
}

// why-nice PID... [--split A:B | --nice N]
//
// Measures the jobs, and compares their shares of the processors with the model's. If they agree,
// and the measurement shows what comes next, it explains what nice does for each job and suggests
// what to lower. Otherwise it says why there's no advice.
import cli
import io
import system
import ./advice_report
import ./commands
import ./kernel_files { Malformed }
import ./limits { TangledAffinities }
import ./machine { Machine }
import ./observe { ObserveError }
import ./offer { ChosenNice }
import ./report
import ./sample { NoStatistics }
import ./search { Split }
import ./usage { CounterJumped }
import ./verdict { Percent, Request }

// Asking changes nothing on the machine.
claim never uses files except [files.read]
claim never uses programs

type ProcessId = Int where it > 0, "isn't a process ID"

type Jobs = List<ProcessId>
  where it.size > 0 and Set.of(it).size == it.size, "needs at least one process, and none twice"

type Period = Duration where it >= 1s, "has to be at least 1s, as the kernel counts in ticks"

type ChangeCount = Int where it >= 1

// A split as it's typed, such as 3:1.
data Ratio { parts: Split }

Ratio is Shown {
  fn text(self) -> Text { @parts.map(part => "{part}").join(":") }
}

Ratio is FromText {
  misfit = "has to be whole numbers such as 3:1, which aren't all 0"

  fn read(text: Str) -> Ratio? {
    var parts = List<u32>()
    for part in text.split(':') { parts.push(try u32.of(try part.to_u64())) }
    Ratio { parts: try Split.of(parts) }
  }
}

// Predicts the jobs' shares of the processors, and explains what nice does for each.
data Options {
  jobs: Jobs,  // a process, which stands for its threads and its descendants too
  nice: ChosenNice?,  // show what each job would get with its busy threads at nice N, from 0 to 19
  split: Ratio?,  // search for changes that divide the jobs' time like this, as in 3:1
  changes: ChangeCount = 3,  // the most changes to suggest for a split
  over: Period = 3s,  // how long to measure for
  margin: Percent = 5,  // the largest gap to accept, as a percentage of the jobs' combined share
}
  where nice is none or split is none, "--nice can't be used with --split",
    split is none or split?.parts.size == jobs.size, "--split needs one part for each PID"

Options is cli.Cli {
  jobs as "PID",
  nice as "--nice N",
  split as "--split A:B",
  changes as "--changes N",
  over as "--over TIME",
  margin as "--margin PERCENT"
}

fn Options.request(self) -> Request {
  if @nice is some(nice) { return :offers(nice) }
  if @split is some(ratio) { return :plan(ratio.parts, @changes) }
  :remedies
}

fn report_error(exit_code: u8, message: Str) -> u8 {
  io.report(exit_code, "why-nice: {system.unquoted_line(message)}")
}

// Says that every job is within the margin that the user stated.
spec fn is_as_predicted(machine: Machine, options: Options) -> Bool {
  every job in 0..machine.jobs.size {
    verdict.gap(machine, job) <= verdict.margin(machine, options.margin)
  }
}

fn main() -> u8 {
  // There's one measurement, which all of the following are about.
  claim observe.observe.calls.size <= 1

  // Every command that's written lowers something, from the priority that was read.
  claim before commands.text(machine, command) {
    last observe.observe returned observed
      and identical(machine, observed)
      and commands.lowers(machine, command)
  }

  // The advice that's put into words is safe as a whole, so a plan changes nothing twice.
  claim before advice_report.render(_, advice) {
    last observe.observe returned machine and verdict.is_safe(machine, advice)
  }

  // It's made of offers exactly when a nice value was chosen, and they're of that value.
  claim before advice_report.render(_, advice) {
    last cli.read<Options> returned options and match advice.suggestion {
      :offers(nice, _) => options.nice == nice
      else => options.nice is none
    }
  }

  // Beyond the margin, no command or explanation is even put into words.
  claim never uses commands.text except [advice_report.render]
  claim never uses advice_report.explanation_text except [advice_report.render]
  claim before advice_report.render(_, _) {
    last cli.read<Options> returned options
      and last observe.observe returned machine
      and is_as_predicted(machine, options)
  }

  // Unless something failed, the exit code is 0 if every job is within the margin, and 1 if not.
  claim cli.read<Options> failed _
    or observe.observe failed _
    or io.with_stdout failed _
    or (last cli.read<Options> returned options
      and last observe.observe returned machine
      and result == if is_as_predicted(machine, options) { 0 } else { 1 })

  // What's printed is the report on that machine and its verdict, and nothing else.
  claim cli.read<Options> failed _
    or observe.observe failed _
    or io.with_stdout failed _
    or (last observe.observe returned machine
      and last verdict.judge(assessed, margin, _) returned judged
      and last report.render(shown, _, stated, worded) returned text
      and identical(assessed, machine)
      and identical(shown, machine)
      and stated == margin
      and worded == judged
      and io.printed() == text.bytes)

  options = cli.read<Options>("why-nice") catch e { return cli.report(e) }
  machine = observe.observe(options.jobs.map(job => Int(job)), options.over) catch e {
    return report_error(2, match e {
      ObserveError(:no_such_process(id)) => "no running process has the ID {id}"
      ObserveError(:job_ended(id)) => "process {id} ended while it was being measured"
      ObserveError(:interrupted) => "the measurement was interrupted"
      NoStatistics(_) => "this needs Linux's /proc, with schedstat files (CONFIG_SCHED_INFO)"
      TangledAffinities(_) => "the threads' processor affinities overlap in too many ways to model"
      CounterJumped(_) => "a time in /proc advanced by an impossible amount"
      Malformed(file) => "{file.path} isn't in the expected format"
      io.Error(error) => error.unquoted()
    })
  }

  margin = verdict.margin(machine, options.margin)
  judged = verdict.judge(machine, margin, options.request())
  text = report.render(machine, options.over, margin, judged)
  io.with_stdout(print => print(text)) catch e {
    return report_error(3, "the output is incomplete: {e.text()}")
  }

  if judged is :disagrees(_) { 1 } else { 0 }
}

// Reads the program's reports as a member would, and compares their figures with what happened.
import server/scenarios { CommandResult }

// The result of a run that couldn't measure.
pub fn refusal(message: Str) -> CommandResult {
  CommandResult { exit_code: 2, stderr: "why-nice: {message}\n" }
}

// Returns the report on one line, since its paragraphs may be wrapped anywhere.
pub fn prose(result: CommandResult) -> Text { result.stdout.words().list().join(" ") }

// Returns the part of a report that's about one job.
pub fn section(result: CommandResult, job: Int) -> Text {
  part = result.stdout.split_text("\n\n").first_where(each => each.starts_with("{job} "))
    else panic("{result.stdout}{result.stderr}")
  "{part.trim_end()}\n"
}

// Returns the words of the first row that has this label.
fn words_in_row(table_text: Str, label: Str) -> List<Text> {
  line = table_text.lines().first_where(each => each.starts_with("{label} "))
    else panic("there's no row for {label} in {table_text}")
  line.words().map(word => Text(word))
}

fn last_in_row(table_text: Str, label: Str) -> Text {
  words_in_row(table_text, label).last() else panic("a row has its label")
}

// Returns a job's row in the first table, with one space between words.
pub fn row(result: CommandResult, job: Int) -> Text {
  words_in_row(result.stdout + result.stderr, "{job}").join(" ")
}

// The first table's columns are counted from the right, since names may have spaces. The count of
// busy threads is only there if the job has a single nice value.
pub table Column | from_right: Int {
  busy_threads   | 5
  predicted      | 3
  measured       | 2
  gap            | 1
}

pub fn cell(result: CommandResult, job: Int, column: Column) -> Text {
  words = words_in_row(result.stdout + result.stderr, "{job}")
  words[words.size - column.from_right]
}

// Returns the share that a plan promises a job, if the report has a plan.
pub fn planned_share(result: CommandResult, job: Int) -> Text? {
  last_in_row(try result.stdout.cut_text("Processors\n").1, "{job}")
}

// Returns the figure in a job's remedy, if it has one.
pub fn remedy_share(advice: Str) -> Text? { figure_after(advice, "This would bring it down to ") }

// Returns the figure in a job's offer, if it has one.
pub fn offered_share(advice: Str, nice: Int) -> Text? {
  figure_after(advice, "At nice {nice} it would get ")
}

fn figure_after(advice: Str, words: Str) -> Text? {
  rest = try advice.cut_text(words).1
  Text(rest.cut(':').0)
}

// Reads a figure such as 1.25.
pub fn hundredths(figure: Str) -> Int {
  figure.replace(".", "").to_int() else panic("{figure} isn't a figure")
}

// Checks that the jobs are within the margin, and that they're predicted these hundredths.
pub fn expect_predicted(result: CommandResult, jobs: [(Int, Int)], other_work: Int? = none) {
  if result.exit_code != 0 { panic("{result.stdout}{result.stderr}") }

  for (job, expected) in jobs {
    expect (hundredths(cell(result, job, :predicted)) - expected).abs() <= 1
  }

  if other_work is some(expected) {
    expect (hundredths(last_in_row(result.stdout, "other work")) - expected).abs() <= 1
  }
}

fn hundredths_off(share: F64, expected: Int) -> F64 { (share * 100.0 - F64(expected)).abs() }

pub fn is_about(share: F64, expected: Int) -> Bool { hundredths_off(share, expected) <= 1.0 }

// A figure is rounded, and so are the kernel's weights, which the fake scheduler's aren't.
pub fn comes_true(figure: Str, share: F64) -> Bool {
  hundredths_off(share, hundredths(figure)) <= 2.0
}

// Advice is still given if what comes next would move a figure by no more than the margin. On one
// processor that's at most five hundredths, and the figure's rounding takes one more.
pub fn comes_true_within_margin(figure: Str, share: F64) -> Bool {
  hundredths_off(share, hundredths(figure)) <= 5.0 + 1.0
}

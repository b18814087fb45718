// Names and numbers as the report shows them.
import printf
import unicode/wrapping
import ./fair { one_processor }
import ./machine { Group, Job }
import ./priority { Nice }

const line_width = 80

// Wraps the text, and ends it with a newline.
pub fn paragraph(text: Str, indent: Str = "") -> Text {
  lines = wrapping.at_spaces(text, F64(line_width - indent.size), word => F64(word.char_count()))
  lines.map(line => "{indent}{line}\n").join("")
}

// Whoever starts a process or makes a control group chooses its name, so neither is trusted.
pub fn job_label(job: Job) -> Text { process_label(job.process, job.name) }

pub fn process_label(process: Int, name: Str) -> Text {
  "{process} {printf.replace_control_chars(name)}"
}

pub fn group_name(group: Group) -> Text {
  if group.lifetime is :frame_session { return "each frame's session" }
  printf.replace_control_chars(group.name)
}

pub fn processors(share: Int) -> Text { (F64(share) / F64(one_processor)).to_fixed(2) }

pub fn nice_range(nices: [Nice]) -> Text {
  (some(low), some(high)) = (nices.min(), nices.max()) else panic("a job has a thread")
  if low == high { "{low}" } else { "{low} to {high}" }
}

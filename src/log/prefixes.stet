// Removes what CI and MSBuild put before each line of a tool's output.

const digits = ascii_set("0123456789")
const time_shape = "0000-00-00T00:00:00"  // Each 0 stands for a digit.

// Removes a time, a mark and a project's number, in that order, and each at most once.
pub fn strip(line: Str) -> Str {
  untimed = after_time(line) else line
  numbered = untimed.strip_prefix("##[error]") else untimed.trim_prefix("##[warning]")
  after_project_number(numbered) else numbered
}

// One space goes with the time. Any more are the line's own indentation.
fn after_time(line: Str) -> Str? {
  rest = if line.strip_prefix("[") is some(inside) {
    try after_bare_time(inside)?.strip_prefix("]")
  } else {
    try after_bare_time(line)
  }

  if rest.is_empty() { rest } else { rest.strip_prefix(" ") }
}

fn after_bare_time(text: Str) -> Str? {
  for index, wanted in time_shape.bytes {
    byte = try text.get(index)
    fits = if wanted == '0' { byte.is_digit() } else { byte == wanted }
    if not fits { return none }
  }

  rest = text[time_shape.size..]
  zone = if rest.strip_prefix(".") is some(fraction) { try after_digits(fraction) } else { rest }
  zone.strip_prefix("Z")
}

fn after_project_number(line: Str) -> Str? {
  after_digits(line.trim_start_chars(" "))?.strip_prefix(">")
}

// Returns none unless the text begins with a digit.
fn after_digits(text: Str) -> Str? {
  rest = text.trim_start_chars(digits)
  if rest.size < text.size { rest } else { none }
}

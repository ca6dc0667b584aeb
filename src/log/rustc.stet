// Reads the messages that rustc lays out over several lines. Ruff's full form has the same layout.
import ./labels { parse_label }
import ./places { digits }

// rustc and Ruff print a message's place on a line of its own, below the text.
pub fn arrow_place(line: Str) -> Str? { line.trim().strip_prefix("--> ") }

// Adds a line to those above it. If it gives the place of a text of several lines, they're joined.
pub fn add_line(edit lines: List<Text>, take line: Text) {
  if arrow_place(line) is not none and not continues_text(line) { join_last_text(edit lines) }
  lines.push(line)
}

// rustc indents the rest of a text by the width of its label, of which "error: " is the shortest.
fn continues_text(line: Str) -> Bool { line.is_empty() or line.starts_with("       ") }

// If the lines end with a label's text that takes several of them, this joins those into one.
fn join_last_text(edit lines: List<Text>) {
  start = lines.find_last_where(line => not continues_text(line)) else return
  is_labeled =
    not lines[start].starts_with(" ") and parse_label(lines[start].cut(':').0) is not none
  if not is_labeled or start == lines.size - 1 { return }
  parts = lines.split_off(start)
  lines.push(parts.map(part => part.trim()).filter(part => not part.is_empty()).join(" "))
}

// Only the help above it tells a suggested line from a path such as "1 - intro/a.c".
pub fn is_help(line: Str, follows_help: Bool) -> Bool {
  line.starts_with("help: ") or (follows_help and is_part_of_suggestion(line))
}

// The change that rustc or Ruff suggests has lines such as "  |", "11 - old", "  - old" and "...".
fn is_part_of_suggestion(line: Str) -> Bool {
  after_number = line.trim().trim_start_chars(digits).trim()
  after_number.cut(' ').0 is "|" | "-" | "+" | "~" | "..." | "-->"
}

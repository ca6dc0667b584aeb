// Finds the compiler, linker and linter messages in a build's output. Each tool's forms are in
// log/, and this module says in what order they're tried.
import ./log/cleaning
import ./log/compilers
import ./log/findings { Finding, Message }
import ./log/go
import ./log/lines { Line, Parts }
import ./log/linkers
import ./log/linters
import ./log/makefiles
import ./log/places
import ./log/rustc

const line_breaks = ascii_set("\r\n")

pub fn messages(log: Str) -> List<Message> {
  texts = cleaned_lines(log)
  var found = List<Message>(), heading: Str = "", is_in_help = false
  for index, text in texts {
    place_below = if texts.get(index + 1) is some(below) { rustc.arrow_place(below) } else { none }
    line = Line { text, heading, place_below }
    is_in_help = rustc.is_help(text, follows_help: is_in_help)
    if not is_in_help and first_finding(line)?.message(text) is some(message) {
      found.push(message)
    }

    if not text.is_empty() and not line.is_indented() { heading = text.trim() }
  }

  found
}

// Returns the log's lines, with each of rustc's texts on one line.
fn cleaned_lines(log: Str) -> List<Text> {
  var cleaned = List<Text>()
  for raw in log.split_in(line_breaks) {
    if raw.is_empty() { continue }  // This is for speed, since each CR LF gives one.
    rustc.add_line(edit cleaned, cleaning.clean(raw) else continue)
  }

  cleaned
}

// A line may fit several forms, and the first one wins, even if it makes the line a note.
fn first_finding(line: Line) -> Finding? {
  // The text of any of these can look like a compiler's message, or like an excerpt.
  own_form = linters.eslint_row(line)
    else linters.ruff_headline(line)
    else makefiles.starred_error(line)
    else go.unplaced_error(line)
  if own_form is not none { return own_form }

  // A linter's code or a linker's name says more than a label, which may be part of their text.
  // Go's form asks the least of a line, so it's last.
  parts = try split_parts(line)
  linters.python_line(line, parts)
    else linkers.named(line)
    else linkers.unnamed(line, parts)
    else compilers.label_first(line, parts)
    else compilers.label_after_place(parts)
    else go.placed_error(line, parts)
}

// Returns none if the line has no head, or is an excerpt of source code that looks like a message.
fn split_parts(line: Line) -> Parts? {
  (head, rest) = line.text.trim().cut_text(": ")
  body = try rest
  (place, has_position) = places.split_position(head.trim())
  file = linkers.gold_source(place, body) else place
  if places.is_excerpt(file) or (line.is_indented() and not has_position) { return none }
  Parts { head, body, file, has_position }
}

// Finds the compiler, linker and linter messages in a build's output.
import ./log/cleaning
import ./log/findings { Finding, Message }
import ./log/go
import ./log/labels { note, parse_label, split_label, unlabeled }
import ./log/lines { Line }
import ./log/linters { split_python_code }
import ./log/makefiles
import ./log/places { is_excerpt, separators, split_path, split_position }
import ./log/rustc

const line_breaks = ascii_set("\r\n")

pub fn messages(log: Str) -> List<Message> {
  texts = cleaned_lines(log)
  var found = List<Message>(), heading: Str = "", is_in_help = false
  for index, text in texts {
    place_below = if texts.get(index + 1) is some(below) { rustc.arrow_place(below) } else { none }
    line = Line { text, heading, place_below }
    is_in_help = rustc.is_help(text, follows_help: is_in_help)
    if not is_in_help and first_finding(line)?.message(text) is some(message) {
      found.push(message)
    }

    if not text.is_empty() and not line.is_indented() { heading = text.trim() }
  }

  found
}

fn first_finding(line: Line) -> Finding? {
  // The text of any of these forms can look like a compiler's message, so they're tried first.
  linters.eslint_row(line)
    else linters.ruff_headline(line)
    else makefiles.starred_error(line)
    else go.unplaced_error(line)
    else parse_line(line.text, line.heading, line.place_below)
}

// Returns the log's lines, with each of rustc's texts on one line.
fn cleaned_lines(log: Str) -> List<Text> {
  var cleaned = List<Text>()
  for raw in log.split_in(line_breaks) {
    if raw.is_empty() { continue }  // This is for speed, since each CR LF gives one.
    rustc.add_line(edit cleaned, cleaning.clean(raw) else continue)
  }

  cleaned
}

fn parse_line(line: Str, heading: Str, place_below: Str?) -> Finding? {
  (head, rest) = line.trim().cut_text(": ")
  body = try rest

  // An excerpt of source code can look like a message, but it's indented or has a gutter.
  (place, has_position) = split_position(head.trim())
  file = gold_source(place, body) else place
  is_indented = line.starts_with(" ")
  if is_excerpt(file) or (is_indented and not has_position) { return none }

  // A code shows that the line is a linter's, even if its path has spaces.
  if has_position and not is_indented and split_python_code(file, body) is some((label, text)) {
    return Finding(file, label, text)
  }

  if split_linker(line) is some((linker, said)) { return linker_message(linker, said) }

  // GNU ld leaves its name off the line under a function's heading. Old versions seldom give it.
  is_from_linker = is_function_heading(heading) or head.contains("+0x")
  if has_position and not is_indented and is_from_linker { return linker_message("", line.trim()) }

  // A path can begin like a label, as "Error Handling/a.c:3" does.
  if not has_position and parse_label(head) is some(label) {
    below = place_below else return Finding("", label, body)
    return Finding(split_position(below).0, label, body, :place_below(below))
  }

  if split_label(body) is some((label, text)) { return Finding(file, label, text) }

  // Go gives no label. GCC's "required from here" has none either, but more spaces come before it.
  // A space before the position usually means prose or a timestamp, so then it needs a Go file and
  // a column.
  is_go_place = file.ends_with(".go") and head[file.size..].count(":") == 2
  names_source = has_position and file.has('.') and (is_go_place or not file.has(' '))
  if is_indented or not names_source or body.starts_with(" ") { return none }
  Finding(file, unlabeled, body)
}

// Splits "/usr/bin/ld: text" or "ld:link.ld:3: text" into the linker and what it says.
fn split_linker(line: Str) -> (Str, Str)? {
  (program, said) = try split_path(line, may_be_one_letter: false)
  name = (try program.split_in(separators).last()).trim_suffix(".exe")

  // A cross linker has its target first, as in "arm-none-eabi-ld".
  if (try name.split('-').last()) is not "ld" | "ld.bfd" | "ld.gold" | "ld.lld" { return none }
  (program, said.trim())
}

fn is_function_heading(line: Str) -> Bool {
  line.ends_with(":") and line.contains(": in function ")
}

// GNU ld labels few of its lines. `body` is the line without the linker's own name.
fn linker_message(linker: Str, body: Str) -> Finding? {
  if is_function_heading(body) { return Finding(linker, note, body) }
  (file, said) = split_linker_place(body) else (linker, body)
  (label, text) = split_label(said) else (unlabeled, said)
  Finding(file, label, text)
}

// Splits "a.o:a.c:3: text" or "a.o: warning: text" into its file and the rest.
fn split_linker_place(body: Str) -> (Str, Str)? {
  (head, rest) = body.cut_text(": ")
  said = try rest
  (file, has_position) = split_position(head)
  comes_before_label = parse_label(head) is none and split_label(said) is not none
  if not has_position and not comes_before_label { return none }

  if gold_source(file, said) is some(source) { return (source, said) }

  // The object, which may be a temporary file, comes before the source that it was built from.
  for ending in [".o:", ".o):", ".obj:", ".obj):"] {
    if file.cut_text(ending).1 is some(source) { return (source, said) }
  }

  (file, said)
}

// Returns the source of gold's "a.o:a.c:function f", if what's `said` of that place has a label.
fn gold_source(place: Str, said: Str) -> Str? {
  (object, after_object) = place.cut_text(if place.contains(".o):") { ".o):" } else { ".o:" })
  (source, symbol) = try split_path(try after_object, may_be_one_letter: true)

  // With no source, the first colon may be the symbol's own, as in "ns::f" or "f[abi:cxx11]".
  is_in_symbol = symbol.starts_with(":") or source.ends_with("[abi")
  if is_in_symbol or source.is_empty() or symbol.is_empty() { return none }
  if is_excerpt(object) or split_label(said) is none { return none }
  source
}

// Finds the compiler, linker and linter messages in a build's output.
import unicode
import ./log/cleaning
import ./log/findings { Finding, Message }
import ./log/labels { Label, Severity, note, parse_label, split_label, unlabeled }
import ./log/places { digits, is_digits, is_excerpt, separators, split_path, split_position }

const line_breaks = ascii_set("\r\n")
const capitals = ascii_set_where(c => c is 'A'..='Z')
const no_go_main = "runtime.main_main·f: function main is undeclared in the main package"

pub fn messages(log: Str) -> List<Message> {
  lines = plain_lines(log)

  // `heading` is the latest line that's neither blank nor indented.
  var found = List<Message>(), heading: Str = "", is_in_help = false
  for index, line in lines {
    // Only the help above it tells a suggested line from a path such as "1 - intro/a.c".
    is_in_help = line.starts_with("help: ") or (is_in_help and is_part_of_suggestion(line))
    place_below = if lines.get(index + 1) is some(below) { arrow_place(below) } else { none }

    // The text of any of these forms can look like a compiler's message, so they're tried first.
    parsed = eslint_message(line, heading)
      else ruff_message(line, place_below)
      else make_message(line)
      else unplaced_go_message(line)
      else parse_line(line, heading, place_below)
    if parsed?.message(line) is some(each) and not is_in_help { found.push(each) }
    if not line.is_empty() and not line.starts_with(" ") { heading = line.trim() }
  }

  found
}

// The change that rustc or Ruff suggests has lines such as "  |", "11 - old", "  - old" and "...".
fn is_part_of_suggestion(line: Str) -> Bool {
  marked = line.trim().trim_start_chars(digits).trim()
  marked.cut(' ').0 is "|" | "-" | "+" | "~" | "..." | "-->"
}

// rustc and Ruff print a message's place on a line of its own, below the text.
fn arrow_place(line: Str) -> Str? { line.trim().strip_prefix("--> ") }

// Returns the log's lines, with each of rustc's texts on one line.
fn plain_lines(log: Str) -> List<Text> {
  var lines = List<Text>()
  for raw in log.split_in(line_breaks) {
    if raw.is_empty() { continue }  // This is for speed, since each CR LF gives one.
    line = cleaning.clean(raw) else continue
    if arrow_place(line) is not none and not continues_text(line) { join_last_text(edit lines) }
    lines.push(line)
  }

  lines
}

// rustc indents the rest of a text by the width of its label, of which "error: " is the shortest.
fn continues_text(line: Str) -> Bool { line.is_empty() or line.starts_with("       ") }

// If the lines end with a label's text that takes several of them, this joins those into one.
fn join_last_text(edit lines: List<Text>) {
  start = lines.find_last_where(line => not continues_text(line)) else return
  is_labeled =
    not lines[start].starts_with(" ") and parse_label(lines[start].cut(':').0) is not none
  if not is_labeled or start == lines.size - 1 { return }
  parts = lines.split_off(start)
  lines.push(parts.map(part => part.trim()).filter(part => not part.is_empty()).join(" "))
}

// Reads a row such as "  3:1  warning  Unexpected console  no-console". `heading` names its file.
fn eslint_message(line: Str, heading: Str) -> Finding? {
  if not line.starts_with(" ") { return none }
  row = line.trim()
  (position, rest) = try split_column(row)
  (line_number, column_number) = position.cut(':')
  if not is_digits(line_number) or not is_digits(try column_number) { return none }

  (kind, text) = try split_column(rest)
  severity = try Severity.from_name(kind)
  label = Label { severity, code: :last_column }
  Finding(heading, label, text, if heading.is_empty() { none } else { :file_above(heading) })
}

// Splits off a row's first column, which ends at two or more spaces.
fn split_column(row: Str) -> (Str, Str)? {
  (column, rest) = row.cut_text("  ")
  (column, try rest?.trim())
}

// In Ruff's full form, the line begins with its code, and the next line has its place.
fn ruff_message(line: Str, place_below: Str?) -> Finding? {
  place = try place_below
  file = split_position(place).0
  (label, text) = try split_python_code(file, line)
  Finding(file, label, text, :place_below(place))
}

// Splits "F401 [*] text" or "W0611: text" into a label with that code, and its text. In a message
// about any other language, such a word may be a name, as in Go's "SHA256 redeclared".
fn split_python_code(file: Str, body: Str) -> (Label, Str)? {
  if not may_be_python(file) { return none }
  (word, rest) = body.cut(' ')
  code = word.trim_suffix(":")
  said = try rest?.trim()
  text = if said.cut(' ') is ("[*]", after_mark) { after_mark else "" } else { said }
  if not is_python_code(code) or text.is_empty() { return none }
  (Label { severity: :error, code: :given(code) }, text)
}

// A script may have no extension. A name with no letter is likelier to be a time, as in "12:30:45".
fn may_be_python(file: Str) -> Bool {
  if file.ends_with(".py") or file.ends_with(".pyi") { return true }
  name = file.split_in(separators).last() else return false
  not name.has('.') and name.chars.any(unicode.is_letter)
}

fn is_python_code(word: Str) -> Bool {
  number = word.trim_start_chars(capitals)
  word == "invalid-syntax" or (3 <= number.size < word.size and is_digits(number))
}

// Reads "make: *** text" or "Makefile:2: *** text", unless it only reports that a command failed.
fn make_message(line: Str) -> Finding? {
  (place, rest) = line.cut(' ')
  body = try rest
  if not body.starts_with("*** ") { return none }

  name = split_position(try place.strip_suffix(":")).0
  if name.is_empty() or name.has('|') { return none }

  finding = Finding(name, unlabeled, body.trim())
  is_error = finding.text.ends_with("Stop.") or body.starts_with("*** No rule to make target")
  if is_error { finding } else { none }
}

// Go gives no position for a missing main, or for an import cycle, whose last step is the message.
fn unplaced_go_message(line: Str) -> Finding? {
  is_indented = line.starts_with(" ")
  text = line.trim()
  if not text.starts_with(if is_indented { "imports " } else { no_go_main }) { return none }

  finding = Finding("", unlabeled, text)
  is_error = if is_indented {
    closes_import_cycle(finding.text)
  } else {
    finding.text == no_go_main
  }

  if is_error { finding } else { none }
}

fn closes_import_cycle(step: Str) -> Bool {
  step.trim_suffix(" in test").ends_with(": import cycle not allowed")
}

fn parse_line(line: Str, heading: Str, place_below: Str?) -> Finding? {
  (head, rest) = line.trim().cut_text(": ")
  body = try rest

  // An excerpt of source code can look like a message, but it's indented or has a gutter.
  (place, has_position) = split_position(head.trim())
  file = gold_source(place, body) else place
  is_indented = line.starts_with(" ")
  if is_excerpt(file) or (is_indented and not has_position) { return none }

  // A code shows that the line is a linter's, even if its path has spaces.
  if has_position and not is_indented and split_python_code(file, body) is some((label, text)) {
    return Finding(file, label, text)
  }

  if split_linker(line) is some((linker, said)) { return linker_message(linker, said) }

  // GNU ld leaves its name off the line under a function's heading. Old versions seldom give it.
  is_from_linker = is_function_heading(heading) or head.contains("+0x")
  if has_position and not is_indented and is_from_linker { return linker_message("", line.trim()) }

  // A path can begin like a label, as "Error Handling/a.c:3" does.
  if not has_position and parse_label(head) is some(label) {
    below = place_below else return Finding("", label, body)
    return Finding(split_position(below).0, label, body, :place_below(below))
  }

  if split_label(body) is some((label, text)) { return Finding(file, label, text) }

  // Go gives no label. GCC's "required from here" has none either, but more spaces come before it.
  // A space before the position usually means prose or a timestamp, so then it needs a Go file and
  // a column.
  is_go_place = file.ends_with(".go") and head[file.size..].count(":") == 2
  names_source = has_position and file.has('.') and (is_go_place or not file.has(' '))
  if is_indented or not names_source or body.starts_with(" ") { return none }
  Finding(file, unlabeled, body)
}

// Splits "/usr/bin/ld: text" or "ld:link.ld:3: text" into the linker and what it says.
fn split_linker(line: Str) -> (Str, Str)? {
  (program, said) = try split_path(line, may_be_one_letter: false)
  name = (try program.split_in(separators).last()).trim_suffix(".exe")

  // A cross linker has its target first, as in "arm-none-eabi-ld".
  if (try name.split('-').last()) is not "ld" | "ld.bfd" | "ld.gold" | "ld.lld" { return none }
  (program, said.trim())
}

fn is_function_heading(line: Str) -> Bool {
  line.ends_with(":") and line.contains(": in function ")
}

// GNU ld labels few of its lines. `body` is the line without the linker's own name.
fn linker_message(linker: Str, body: Str) -> Finding? {
  if is_function_heading(body) { return Finding(linker, note, body) }
  (file, said) = split_linker_place(body) else (linker, body)
  (label, text) = split_label(said) else (unlabeled, said)
  Finding(file, label, text)
}

// Splits "a.o:a.c:3: text" or "a.o: warning: text" into its file and the rest.
fn split_linker_place(body: Str) -> (Str, Str)? {
  (head, rest) = body.cut_text(": ")
  said = try rest
  (file, has_position) = split_position(head)
  comes_before_label = parse_label(head) is none and split_label(said) is not none
  if not has_position and not comes_before_label { return none }

  if gold_source(file, said) is some(source) { return (source, said) }

  // The object, which may be a temporary file, comes before the source that it was built from.
  for ending in [".o:", ".o):", ".obj:", ".obj):"] {
    if file.cut_text(ending).1 is some(source) { return (source, said) }
  }

  (file, said)
}

// Returns the source of gold's "a.o:a.c:function f", if what's `said` of that place has a label.
fn gold_source(place: Str, said: Str) -> Str? {
  (object, after_object) = place.cut_text(if place.contains(".o):") { ".o):" } else { ".o:" })
  (source, symbol) = try split_path(try after_object, may_be_one_letter: true)

  // With no source, the first colon may be the symbol's own, as in "ns::f" or "f[abi:cxx11]".
  is_in_symbol = symbol.starts_with(":") or source.ends_with("[abi")
  if is_in_symbol or source.is_empty() or symbol.is_empty() { return none }
  if is_excerpt(object) or split_label(said) is none { return none }
  source
}

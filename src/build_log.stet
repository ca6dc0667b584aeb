// Finds the compiler and linker messages in a build's output.
import printf

pub type Severity = error | warning

// One raw message. `file` and `code` are empty if it names none. `text` is what it says, and `line`
// is the whole line that it came from. All are trimmed, and safe to print.
pub data Message { file: Text, code: Text, text: Text, severity: Severity, line: Text }

// Words such as "error" or "error C2065" that come before a message's text. A note has no severity,
// since it only explains the message above it.
data Label { severity: Severity?, code: Str }

const line_breaks = ascii_set("\r\n")
const digits = ascii_set("0123456789")

pub fn messages(log: Str) -> List<Message> {
  log.split_in(line_breaks).filter_map(line => parse_line(plain_text(line)))
}

// Removes the colors and links that a compiler writes for a terminal, and any other controls.
fn plain_text(line: Str) -> Text {
  var plain = ""
  for index, piece in line.split('\u{1b}').list() {
    plain.add(if index == 0 { piece } else { after_escape(piece) })
  }

  printf.replace_control_chars(plain.replace("\t", " "))
}

// `piece` follows an ESC. Returns what's left of it after the escape sequence.
fn after_escape(piece: Str) -> Str {
  color_ends = ascii_set_where(c => c is '@'..='~')
  if piece.strip_prefix("[") is some(color) { return color.cut_in(color_ends).1 else "" }

  // A link ends with BEL, or else with ESC and a backslash, which then begins the next piece.
  if piece.starts_with("]") { return piece.cut('\u{7}').1 else "" }
  piece.trim_prefix("\\")
}

fn parse_line(line: Str) -> Message? {
  (head, rest) = line.trim().cut_text(": ")
  body = try rest
  (file, has_position) = split_position(head)

  // An excerpt of source code can look like a message, but it's indented or has a gutter.
  if file.has('|') or file.has('"') { return none }
  is_indented = line.starts_with(" ")
  if split_label(body) is some((label, text)) {
    if is_indented and not has_position { return none }
    return message(line, file, label, text)
  }

  // Go gives no label. GCC's "required from here" has none either, but more spaces come before it.
  names_source = has_position and file.has('.') and not file.has(' ')
  if is_indented or not names_source or body.starts_with(" ") { return none }
  message(line, file, Label { severity: :error, code: "" }, body)
}

fn message(line: Str, file: Str, label: Label, text: Str) -> Message? {
  severity = try label.severity
  (words, code) = if label.code.is_empty() { split_flag(text) } else { (text, "{label.code}") }
  Message { file: tidy_path(file), code, text: words.trim(), severity, line: line.trim() }
}

// Splits "error: text" into its label and its text.
fn split_label(body: Str) -> (Label, Str)? {
  (head, text) = body.cut_text(": ")
  (try parse_label(head), try text)
}

fn parse_label(words: Str) -> Label? {
  match words.trim().trim_prefix("fatal ").lower_ascii()[..] {
    "error" | "internal compiler error" => Label { severity: :error, code: "" }
    "warning" => Label { severity: :warning, code: "" }
    "note" | "remark" | "help" => Label { severity: none, code: "" }
    else => none
  }
}

// Returns the file of "a.c:3:9", and whether a position followed it.
fn split_position(place: Str) -> (Str, Bool) {
  var file = place
  while file.cut_last(':') is (before, some(number)) and is_number(number) { file = before }
  (file, file.size < place.size)
}

fn is_number(text: Str) -> Bool { not text.is_empty() and text.trim_chars(digits).is_empty() }

// Splits "unused x [-Wunused]" into its words and its code. The code is the same under -Werror.
fn split_flag(text: Str) -> (Str, Text) {
  (words, some(rest)) = text.cut_last_text(" [") else return (text, "")
  flag = rest.strip_suffix("]") else return (text, "")
  if flag.has(' ') or flag.get(0) is not some('-' | 'a'..='z') { return (text, "") }
  (words, flag.trim_prefix("-Werror,").replace_first("-Werror=", "-W"))
}

// Resolves "." and "..", since a header is spelled differently from each folder that includes it.
fn tidy_path(path: Str) -> Text {
  var names = List<Str>()
  for name in path.split('/') {
    if name == ".." and names.last() is some(last) and last != ".." and last != "" {
      _ = names.pop()
    } else if name != "." {
      names.push(name)
    }
  }

  names.join("/").trim()
}

// What a reader finds in a line, and the steps that make a message of it, whichever tool wrote it.
import ./labels { Code, Label, Severity }
import ./places { tidy_path }

// One raw message. `file` and `code` are empty if it names none. `text` is what it says, and `line`
// is the whole line that it came from. All are trimmed, and safe to print.
pub data Message { file: Text, code: Text, text: Text, severity: Severity, line: Text }

// ESLint names a row's file on a line above it, and rustc and Ruff give the place on the one below.
pub type Elsewhere = file_above(Str) | place_below(Str)

// A message or a note, in its line's own words. `text` may still end with its code.
pub type Finding { file: Str, label: Label, pub readonly text: Str, elsewhere: Elsewhere? }

// `text` runs to the end of the line.
pub fn Finding.new(file: Str, label: Label, text: Str, elsewhere: Elsewhere? = none) -> Finding {
  Finding { file, label, text: without_project(text), elsewhere }
}

// MSBuild ends a message with its project, as in " [app.vcxproj]". That comes after any code.
fn without_project(text: Str) -> Str {
  if text.ends_with(".vcxproj]") { text.cut_last_text(" [").0.trim() } else { text }
}

// Returns none for a note. `line` is the one that this was found in.
pub fn Finding.message(self, line: Str) -> Message? {
  severity = try @label.severity
  (words, code) = split_code(@text, @label.code)
  placed = match @elsewhere {
    none => "{line.trim()}"
    some(:file_above(file)) => "{file}:{line.trim()}"
    some(:place_below(place)) => "{place.trim()}: {line.trim()}"
  }

  Message { file: tidy_path(@file), code, text: words.trim(), severity, line: placed }
}

fn split_code(text: Str, code: Code) -> (Str, Text) {
  match code {
    :given(given) => (text, given)
    :last_flag => split_flag(text)
    :last_column => split_last_column(text)
  }
}

// Splits "unused x [-Wunused]" into its words and its code. The code is the same under -Werror.
fn split_flag(text: Str) -> (Str, Text) {
  (words, some(rest)) = text.cut_last_text(" [") else return (text, "")
  flag = rest.strip_suffix("]") else return (text, "")
  if flag.has(' ') or flag.get(0) is not some('-' | 'a'..='z') { return (text, "") }
  (words, flag.trim_prefix("-Werror,").replace_first("-Werror=", "-W"))
}

// Splits off the last word, if two spaces come before it, as in "Unexpected console  no-console".
fn split_last_column(text: Str) -> (Str, Text) {
  (words, some(last)) = text.cut_last_text("  ") else return (text, "")
  if last.has(' ') { (text, "") } else { (words, last) }
}

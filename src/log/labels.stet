// Reads the words, such as "error" or "error C2065", that come before a message's text.
import ./places { digits, separators }

pub type Severity = error | warning

// A code that isn't given before the text may end it, as a flag such as "[-Wall]" or as a column.
pub type Code = given(Str) | last_flag | last_column

// A note has no severity, since it only explains a message.
pub data Label { severity: Severity?, code: Code }

pub const unlabeled = Label { severity: :error, code: :last_flag }
pub const note = Label { severity: none, code: :last_flag }

const code_starts = ascii_set(" [")

// Splits "error: text" into its label and its text, which may be empty.
pub fn split_label(body: Str) -> (Label, Str)? {
  (head, text) = body.cut_text(": ")
  if text is none { return (try parse_label(try body.strip_suffix(":")), "") }
  (try parse_label(head), try text)
}

// Reads "error", "fatal error", rustc's "error[E0308]" or MSVC's and tsc's "error C2065".
pub fn parse_label(head: Str) -> Label? {
  words =
    head.trim().trim_prefix("fatal ").trim_prefix("internal compiler ").trim_prefix("Command line ")
  (kind, after) = words.cut_in(code_starts)
  given = (after else "").trim_suffix("]")
  if given.has(' ') or given.find_in(separators) is not none { return none }
  if after is not none and given.find_in(digits) is none { return none }
  code: Code = if given.is_empty() { :last_flag } else { :given(given) }
  match kind.lower_ascii()[..] {
    "error" => Label { severity: :error, code }
    "warning" => Label { severity: :warning, code }
    "note" | "remark" | "help" => note
    else => none
  }
}

// Reads the findings of ESLint, Ruff, Flake8 and Pylint.
import unicode
import ./findings { Finding }
import ./labels { Label, Severity }
import ./lines { Line, Parts }
import ./places { is_digits, separators, split_position }

const capitals = ascii_set_where(c => c is 'A'..='Z')

// Reads a row such as "  3:1  warning  Unexpected console  no-console". Its heading is its file.
pub fn eslint_row(line: Line) -> Finding? {
  if not line.is_indented() { return none }
  (position, rest) = try split_column(line.text.trim())
  (line_number, column_number) = position.cut(':')
  if not is_digits(line_number) or not is_digits(try column_number) { return none }

  (kind, text) = try split_column(rest)
  severity = try Severity.from_name(kind)
  label = Label { severity, code: :last_column }
  file = line.heading
  Finding(file, label, text, if file.is_empty() { none } else { :file_above(file) })
}

// Splits off a row's first column, which ends at two or more spaces.
fn split_column(row: Str) -> (Str, Str)? {
  (column, rest) = row.cut_text("  ")
  (column, try rest?.trim())
}

// In Ruff's full form, the line begins with its code, and the next line has its place.
pub fn ruff_headline(line: Line) -> Finding? {
  place = try line.place_below
  file = split_position(place).0
  (label, text) = try split_python_code(file, line.text)
  Finding(file, label, text, :place_below(place))
}

// Reads "a.py:1:8: F401 text", as Flake8, Pylint and Ruff's concise form have it.
pub fn python_line(line: Line, parts: Parts) -> Finding? {
  if not parts.has_position or line.is_indented() { return none }
  (label, text) = try split_python_code(parts.file, parts.body)
  Finding(parts.file, label, text)
}

// Splits "F401 [*] text" or "W0611: text" into a label with that code, and its text. In a message
// about any other language, such a word may be a name, as in Go's "SHA256 redeclared".
fn split_python_code(file: Str, body: Str) -> (Label, Str)? {
  if not may_be_python(file) { return none }
  (word, rest) = body.cut(' ')
  code = word.trim_suffix(":")
  said = try rest?.trim()
  text = if said.cut(' ') is ("[*]", after_mark) { after_mark else "" } else { said }
  if not is_python_code(code) or text.is_empty() { return none }
  (Label { severity: :error, code: :given(code) }, text)
}

// A script may have no extension. A name with no letter is likelier to be a time, as in "12:30:45".
fn may_be_python(file: Str) -> Bool {
  if file.ends_with(".py") or file.ends_with(".pyi") { return true }
  name = file.split_in(separators).last() else return false
  not name.has('.') and name.chars.any(unicode.is_letter)
}

fn is_python_code(word: Str) -> Bool {
  number = word.trim_start_chars(capitals)
  word == "invalid-syntax" or (3 <= number.size < word.size and is_digits(number))
}

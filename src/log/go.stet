// Reads Go's errors, which have no label.
import ./findings { Finding }
import ./labels { unlabeled }
import ./lines { Line, Parts }

const no_main = "runtime.main_main·f: function main is undeclared in the main package"

// Reads "a.go:3:6: text", and the same form in any other file whose path has a dot.
pub fn placed_error(line: Line, parts: Parts) -> Finding? {
  Parts { head, body, file, has_position } = parts
  if line.is_indented() or not has_position or not file.has('.') { return none }

  // GCC's "required from here" has no label either, but more spaces come before it.
  if body.starts_with(" ") { return none }

  // A space before the position usually means prose or a timestamp, so then it needs a Go file and
  // a column.
  is_go_place = file.ends_with(".go") and head[file.size..].count(":") == 2
  if file.has(' ') and not is_go_place { return none }
  Finding(file, unlabeled, body)
}

// Go gives no position for a missing main, or for an import cycle, whose last step is the message.
pub fn unplaced_error(line: Line) -> Finding? {
  text = line.text.trim()
  if not text.starts_with(if line.is_indented() { "imports " } else { no_main }) { return none }

  finding = Finding("", unlabeled, text)
  if finding.text == no_main or (line.is_indented() and closes_import_cycle(finding.text)) {
    return finding
  }

  none
}

fn closes_import_cycle(step: Str) -> Bool {
  step.trim_suffix(" in test").ends_with(": import cycle not allowed")
}

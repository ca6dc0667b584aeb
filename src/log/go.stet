// Reads Go's errors, which have no label.
import ./findings { Finding }
import ./labels { unlabeled }
import ./lines { Line }

const no_main = "runtime.main_main·f: function main is undeclared in the main package"

// Go gives no position for a missing main, or for an import cycle, whose last step is the message.
pub fn unplaced_error(line: Line) -> Finding? {
  text = line.text.trim()
  if not text.starts_with(if line.is_indented() { "imports " } else { no_main }) { return none }

  finding = Finding("", unlabeled, text)
  if finding.text == no_main or (line.is_indented() and closes_import_cycle(finding.text)) {
    return finding
  }

  none
}

fn closes_import_cycle(step: Str) -> Bool {
  step.trim_suffix(" in test").ends_with(": import cycle not allowed")
}

// Reads make's own errors.
import ./findings { Finding }
import ./labels { unlabeled }
import ./lines { Line }
import ./places { split_position }

// Reads "make: *** text" or "Makefile:2: *** text", unless it only reports that a command failed.
pub fn starred_error(line: Line) -> Finding? {
  (place, rest) = line.text.cut(' ')
  body = try rest
  if not body.starts_with("*** ") { return none }

  name = split_position(try place.strip_suffix(":")).0
  if name.is_empty() or name.has('|') { return none }

  finding = Finding(name, unlabeled, body.trim())
  is_error = finding.text.ends_with("Stop.") or body.starts_with("*** No rule to make target")
  if is_error { finding } else { none }
}

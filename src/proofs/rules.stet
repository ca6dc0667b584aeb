// Lemmas for the claims in rules.stet.
part of rules

spec fn label_at(place: Int) -> [u8] {
  if place == 0 { "file:" } else if place == 1 { "code:" } else { "message:" }
}

// The lines so far are those of the rules that were found, and the start of one more.
spec fn is_partly_read(lines: [[u8]], found: [Rule], values: [Text]) -> Bool {
  values.size < 3
    and lines.size == 3 * found.size + values.size
    and are_lines_of(lines[..3 * found.size], found)
    and every place, value in values {
      gives(lines[3 * found.size + place], label_at(place), value)
    }
}

proof fn lines_drop_mark(text: Str) { claim text.lines() == without_mark(text).line_list() }

proof fn one_more_line(lines: [[u8]], index: Int) {
  require 0 <= index < lines.size

  spec line = lines[index].trim()
  spec before = without_comments(lines[..index])
  claim without_comments(lines[..index + 1])
    == if is_content(line) { before + [line] } else { before }
  claim if is_content(line) {
    before.size < without_comments(lines).size and without_comments(lines)[before.size] == line
  }
}

proof fn labels_take_turns(lines: [[u8]], at: Int) {
  require 0 <= at < lines.size
  claim every rules: List<Rule> {
    if are_lines_of(lines, rules) { lines[at].starts_with(label_at(at % 3)) }
  }
}

proof fn trimmed_is_one_line(text: [u8]) {
  require not text.has('\n')
  claim is_one_line(text.trim())
}

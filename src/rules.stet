// Ignore rules: what they match, and how they're written in the editor and in the rules file.
import ./groups { Signature }
import ./patterns { escape, fits, is_covered }

part proofs/rules

// Three patterns, in which * matches any text, ? one character, and \ makes the next one literal.
pub data Rule { file: Text, code: Text, message: Text }

// A rule's next line should have begun with `field`.
pub data SyntaxError { line_number: Int, field: Text }

pub fn SyntaxError.explanation(self) -> Text { "line {@line_number}: expected \"{@field}:\"" }

const fields = ["file", "code", "message"]

// Each pattern has to fit all of its own field.
pub spec fn Rule.describes(self, signature: Signature) -> Bool {
  fits(@file, signature.file) and fits(@code, signature.code) and fits(@message, signature.message)
}

pub fn Rule.matches(self, signature: Signature) -> Bool {
  claim if is_covered(@file, signature.file)
      and is_covered(@code, signature.code)
      and is_covered(@message, signature.message) {
    result == @describes(signature)
  }

  patterns.matches(@code, signature.code)
    and patterns.matches(@file, signature.file)
    and patterns.matches(@message, signature.message)
}

// Returns the rule that matches this signature and no other.
pub fn exact(signature: Signature) -> Rule {
  claim every other: Signature { result.describes(other) == (other == signature) }

  Rule {
    file: escape(signature.file),
    code: escape(signature.code),
    message: escape(signature.message),
  }
}

// Returns a rule that also matches the same message about other names.
pub fn for_any_name(signature: Signature) -> Rule {
  Rule { ..exact(signature), message: star_quoted(escape(signature.message)) }
}

// Replaces each 'name' with '*'. The apostrophe of "can't" doesn't open a quotation.
fn star_quoted(pattern: Str) -> Text {
  var output = "", rest = pattern
  while rest.cut('\'') is (before, some(after)) {
    output.add("{before}'")
    rest = after
    is_apostrophe = before.bytes.last() is some(byte) and byte.is_letter()
    if not is_apostrophe and after.cut('\'').1 is some(after_name) {
      output.add("*'")
      rest = after_name
    }
  }

  output + rest
}

pub fn Rule.lines(self) -> List<Text> {
  ["file: {@file}", "code: {@code}".trim_end(), "message: {@message}"]
}

// The text has just these rules, in this order, as README.md defines the format.
pub spec fn spells(text: [u8], rules: [Rule]) -> Bool { are_lines_of(content_of(text), rules) }

// The lines that aren't blank or comments. A byte-order mark may come first, or two of them.
pub spec fn content_of(text: [u8]) -> [[u8]] {
  without_comments(without_mark(without_mark(text)).line_list())
}

pub spec fn without_mark(text: [u8]) -> [u8] {
  if text.starts_with("\u{feff}") { text[3..] } else { text }
}

pub spec fn without_comments(lines: [[u8]]) -> [[u8]] {
  lines.map(line => line.trim()).filter(line => is_content(line))
}

pub spec fn is_content(line: [u8]) -> Bool {
  not line.starts_with("#") and not every char in utf8_chars(line) { is_blank_char(char) }
}

pub spec fn are_lines_of(lines: [[u8]], rules: [Rule]) -> Bool {
  lines.size == 3 * rules.size and every index, rule in rules {
    gives(lines[3 * index], "file:", rule.file)
      and gives(lines[3 * index + 1], "code:", rule.code)
      and gives(lines[3 * index + 2], "message:", rule.message)
  }
}

pub spec fn gives(line: [u8], label: [u8], pattern: [u8]) -> Bool {
  line.starts_with(label) and line[label.size..].trim() == pattern
}

// A rule with a line break in a pattern, or a space at either end of one, wouldn't read back.
pub spec fn Rule.can_be_written(self) -> Bool {
  is_one_line(@file) and is_one_line(@code) and is_one_line(@message)
}

pub spec fn is_one_line(pattern: [u8]) -> Bool {
  not pattern.has('\n') and pattern.trim() == pattern
}

// Reads any number of rules. All three fields are required, so that deleting a line by mistake
// can't widen a rule. Blank lines and lines that begin with # are skipped.
pub fn parse(text: Str) -> List<Rule> {
  claim if succeeds {
    spells(text, result) and every rule in result { rule.can_be_written() }
  }

  claim every rules: List<Rule> {
    if spells(text, rules) { succeeds and result == rules }
  }

  var found = List<Rule>(), values = List<Text>()
  lines = text.trim_prefix("\u{feff}").lines()
  proof lines_drop_mark(text.trim_prefix("\u{feff}"))
  prove without_comments(lines) == content_of(text)
  for index, untrimmed in lines {
    invariant is_partly_read(without_comments(lines[..index]), found, values)
    invariant every value in values { is_one_line(value) }

    line = untrimmed.trim()
    spec before = without_comments(lines[..index])
    proof one_more_line(lines, index)
    prove is_content(line) == not (line.is_blank() or line.starts_with("#"))
    if line.is_blank() or line.starts_with("#") { continue }
    field = fields[values.size]
    prove "{field}:" == label_at(values.size)
    proof labels_take_turns(content_of(text), before.size)
    prove before.size % 3 == values.size
    pattern = line.strip_prefix("{field}:") else fail SyntaxError { line_number: index + 1, field }
    proof trimmed_is_one_line(pattern)
    prove gives(line, label_at(values.size), pattern.trim())
    values.push(pattern.trim())
    if values is [file, code, message] {
      found.push(Rule { file, code, message })
      values.clear()
    }
  }

  if not values.is_empty() {
    fail SyntaxError { line_number: lines.size + 1, field: fields[values.size] }
  }

  found
}

// Returns the contents of a rules file, with more rules at its end.
pub fn append(contents: [u8], added: [Rule]) -> List<u8> {
  proved require every rule in added { rule.can_be_written() }
  claim result.starts_with(contents)

  // The file reads back as the rules that it had, and then the added ones.
  claim if is_utf8(contents) { is_utf8(result) }
  claim every had: List<Rule> {
    if spells(contents, had) { spells(result, had + added) }
  }

  // A blank line comes before each rule, and the file's last line may be unfinished.
  gap = if contents.is_empty() { "" } else if contents.ends_with("\n") { "\n" } else { "\n\n" }
  paragraphs = added.map(rule => rule.paragraph())
  addition = paragraphs.join("\n")
  proof paragraphs_read_back(paragraphs, added)
  proof addition_follows(contents, gap, addition)
  prove every had: List<Rule> {
    if spells(contents, had) { spells(contents + gap + addition, had + added) }
  }

  contents + concat([gap, addition])
}

fn Rule.paragraph(self) -> Text {
  claim if @can_be_written() { is_paragraph_of(result, self) }

  lines = @lines()
  proof if @can_be_written() { rule_reads_back(self, lines[0], lines[1], lines[2]) }
  "{lines.join("\n")}\n"
}

// The next run loads the rules that the file had, and then exactly the ones that were added.
pub proof fn added_rules_read_back(text: Str, added: [Rule]) {
  require every rule in added { rule.can_be_written() }
  claim if parse(text) returns had {
    append(text, added).utf8() is some(saved) and parse(saved) == had + added
  }
}

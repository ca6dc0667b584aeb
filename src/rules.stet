// Ignore rules: what they match, and how they're written in the editor and in the rules file.
import ./groups { Signature }
import ./patterns { escape, fits, is_covered }

// Three patterns, in which * matches any text, ? one character, and \ makes the next one literal.
pub data Rule { file: Text, code: Text, message: Text }

// A rule's next line should have begun with `field`.
pub data SyntaxError { line_number: Int, field: Text }

pub fn SyntaxError.explanation(self) -> Text { "line {@line_number}: expected \"{@field}:\"" }

const fields = ["file", "code", "message"]

// Each pattern has to fit all of its own field.
pub spec fn Rule.describes(self, signature: Signature) -> Bool {
  fits(@file, signature.file) and fits(@code, signature.code) and fits(@message, signature.message)
}

pub fn Rule.matches(self, signature: Signature) -> Bool {
  claim if is_covered(@file, signature.file)
      and is_covered(@code, signature.code)
      and is_covered(@message, signature.message) {
    result == @describes(signature)
  }

  patterns.matches(@code, signature.code)
    and patterns.matches(@file, signature.file)
    and patterns.matches(@message, signature.message)
}

// Returns the rule that matches this signature and no other.
pub fn exact(signature: Signature) -> Rule {
  claim every other: Signature { result.describes(other) == (other == signature) }

  Rule {
    file: escape(signature.file),
    code: escape(signature.code),
    message: escape(signature.message),
  }
}

// Returns a rule that also matches the same message about other names.
pub fn for_any_name(signature: Signature) -> Rule {
  Rule { ..exact(signature), message: star_quoted(escape(signature.message)) }
}

// Replaces each 'name' with '*'. The apostrophe of "can't" doesn't open a quotation.
fn star_quoted(pattern: Str) -> Text {
  var output = "", rest = pattern
  while rest.cut('\'') is (before, some(after)) {
    output.add("{before}'")
    rest = after
    is_apostrophe = before.bytes.last() is some(byte) and byte.is_letter()
    if not is_apostrophe and after.cut('\'').1 is some(after_name) {
      output.add("*'")
      rest = after_name
    }
  }

  output + rest
}

pub fn Rule.lines(self) -> List<Text> {
  ["file: {@file}", "code: {@code}".trim_end(), "message: {@message}"]
}

// Reads any number of rules. All three fields are required, so that deleting a line by mistake
// can't widen a rule. Blank lines and lines that begin with # are skipped.
pub fn parse(text: Str) -> List<Rule> {
  var found = List<Rule>(), values = List<Text>()
  lines = text.trim_prefix("\u{feff}").lines()
  for index, line in lines {
    if line.is_blank() or line.trim().starts_with("#") { continue }
    field = fields[values.size]
    pattern = line.trim().strip_prefix("{field}:")
      else fail SyntaxError { line_number: index + 1, field }
    values.push(pattern.trim())
    if values is [file, code, message] {
      found.push(Rule { file, code, message })
      values.clear()
    }
  }

  if not values.is_empty() {
    fail SyntaxError { line_number: lines.size + 1, field: fields[values.size] }
  }

  found
}

// The rules that can be suggested for a group.
import ./groups { Signature }
import ./patterns { escape }
import ./rules { Rule }

// Returns the rule that matches this signature and no other.
pub fn exact(signature: Signature) -> Rule {
  claim every other: Signature { result.describes(other) == (other == signature) }

  Rule {
    file: escape(signature.file),
    code: escape(signature.code),
    message: escape(signature.message),
  }
}

// Returns a rule that also matches the same message about other names.
pub fn for_any_name(signature: Signature) -> Rule {
  Rule { ..exact(signature), message: star_quoted(escape(signature.message)) }
}

// Replaces each 'name' with '*'. The apostrophe of "can't" doesn't open a quotation.
fn star_quoted(pattern: Str) -> Text {
  var output = "", rest = pattern
  while rest.cut('\'') is (before, some(after)) {
    output.add("{before}'")
    rest = after
    is_apostrophe = before.bytes.last() is some(byte) and byte.is_letter()
    if not is_apostrophe and after.cut('\'').1 is some(after_name) {
      output.add("*'")
      rest = after_name
    }
  }

  output + rest
}

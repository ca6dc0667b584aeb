// What a rule's pattern matches.
import glob

part proofs/patterns

// README.md's definition: * matches any text, ? one character, and \ makes the next one literal.
pub spec fn fits(pattern: [u8], text: [u8]) -> Bool {
  decreases pattern.size + text.size

  if pattern.size == 0 { return text.size == 0 }
  if pattern[0] == '*' {
    return fits(pattern[1..], text) or (text.size > 0 and fits(pattern, text[1..]))
  }

  if text.size == 0 { return false }
  if pattern[0] == '?' {
    return text.is_boundary(0) and fits(pattern[1..], text[utf8_first_size(text)..])
  }

  literal = if pattern[0] == '\\' and pattern.size > 1 { pattern[1..] } else { pattern }
  literal[0] == text[0] and fits(literal[1..], text[1..])
}

// glob promises nothing about a ? in a pattern for text that isn't ASCII, so that's only tested.
pub spec fn is_covered(pattern: [u8], text: [u8]) -> Bool {
  not pattern.has('?') or every byte in text { byte < 128 }
}

pub fn matches(pattern: Str, text: Str) -> Bool {
  claim if is_covered(pattern, text) { result == fits(pattern, text) }

  proof glob_agrees(pattern, text)
  glob.matches_wildcard(pattern, text)
}

// Returns the pattern that matches this text and no other. glob.escape would also escape brackets
// and braces, which aren't special here.
pub fn escape(text: Str) -> Text {
  claim every other: List<u8> { fits(result, other) == (other == text) }

  proof escapes_each_byte(text)
  prove every other: List<u8> { fits(escaped(text), other) == (other == text) } by {
    escaped_fits_only(text, other)
  }

  text.replace(`\`, `\\`).replace("*", `\*`).replace("?", `\?`)
}

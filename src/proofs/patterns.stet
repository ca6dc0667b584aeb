// Lemmas for the claims in patterns.stet.
part of patterns

// Where each character is a byte, or no ? is there to count them, the two definitions are the same.
proof fn glob_agrees(pattern: [u8], text: [u8]) {
  decreases pattern.size + text.size
  claim if is_covered(pattern, text) { glob.matches_bytewise(pattern, text) == fits(pattern, text) }

  if pattern.size > 0 {
    glob_agrees(pattern[1..], text)
    if text.size > 0 {
      glob_agrees(pattern, text[1..])
      glob_agrees(pattern[1..], text[1..])
      if pattern.size > 1 { glob_agrees(pattern[2..], text[1..]) }
    }
  }
}

spec fn escaped(text: [u8]) -> [u8] {
  first = text.first() else return []
  (if first is '\\' | '*' | '?' { ['\\', first] } else { [first] }) + escaped(text[1..])
}

proof fn escaped_fits_only(text: [u8], other: [u8]) {
  claim fits(escaped(text), other) == (other == text)

  if text.size > 0 and other.size > 0 { escaped_fits_only(text[1..], other[1..]) }
}

proof fn replace_first_byte(first: u8, rest: [u8], part: [u8], by: [u8]) {
  require part.size == 1
  claim ([first] + rest).replace(part, by)
    == (if first == part[0] { by } else { [first] }) + rest.replace(part, by)

  whole = [first] + rest
  prove whole[1..] == rest
  if first == part[0] {
    // The first match is at the very start.
    prove appears_at(whole, part, 0)
  } else if rest.find_bytes(part) is some(at) {
    // The first match is the one in `rest`, a byte further on.
    prove whole.find_bytes(part) == at + 1
  }
}

// The three replacements don't disturb each other, because the backslashes are doubled first.
proof fn escapes_each_byte(text: [u8]) {
  claim text.replace(`\`, `\\`).replace("*", `\*`).replace("?", `\?`) == escaped(text)

  if text.size > 0 {
    (first, rest) = (text[0], text[1..])
    once = rest.replace(`\`, `\\`)
    twice = once.replace("*", `\*`)
    escapes_each_byte(rest)
    prove text == [first] + rest
    replace_first_byte(first, rest, `\`, `\\`)
    replace_first_byte(first, once, "*", `\*`)
    replace_first_byte('\\', [first] + once, "*", `\*`)
    replace_first_byte(first, twice, "?", `\?`)
    replace_first_byte('\\', [first] + twice, "?", `\?`)
  }
}

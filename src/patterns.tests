// A plain version, which works on whole characters. It covers the case that isn't proved.
fn model(pattern: [Char], text: [Char]) -> Bool {
  match pattern {
    [] => text.is_empty()
    ['*', ..] => model(pattern[1..], text) or (not text.is_empty() and model(pattern, text[1..]))
    ['?', ..] => not text.is_empty() and model(pattern[1..], text[1..])
    ['\\', literal, ..] => text.first() == literal and model(pattern[2..], text[1..])
    [literal, ..] => text.first() == literal and model(pattern[1..], text[1..])
  }
}

test matches {
  "a*", "a/b/c"  => true
  "?", "😀"      => true
  "??", "é"      => false
  "*??", "€"     => false
  `é\?`, "é?"    => true
  `é\?`, "éa"    => false
  `a\`, `a\`     => true
  "[ab]", "a"    => false
  "[ab]", "[ab]" => true
  "A", "a"       => false
}

// Returns every text of up to `longest` of these characters.
fn all_texts(alphabet: Str, longest: Int) -> List<Text> {
  if longest == 0 { return [""] }
  var texts: List<Text> = [""]
  for rest in all_texts(alphabet, longest - 1) {
    for first in alphabet.chars { texts.push("{first}{rest}") }
  }

  texts
}

test "every short pattern matches what the plain version does" {
  texts = all_texts("?aé€😀", 3)
  for pattern in all_texts(`*?\aé€`, 4) {
    expect texts.filter(text => matches(pattern, text))
      == texts.filter(text => model(pattern.char_list(), text.char_list()))
  }
}

table Letter | text: Str {
  one_byte   | "a"
  two_bytes  | "é"
  four_bytes | "😀"
}

// glob looks for a part that's between two stars 64 bytes at a time.
test "a long pattern with ? in it matches what the plain version does" (
  run: List<(Letter, Bool)>,
  changed: u8,
  replacement: Letter?,
) {
  var letters = List<Str>(), middle = ""
  while not run.is_empty() and letters.size < 70 {
    for (letter, is_wild) in run {
      letters.push(letter.text)
      middle.add(if is_wild { "?" } else { letter.text })
    }
  }

  pattern = "*{middle}*"
  expect matches(pattern, "€{letters.join("")}€")
  if letters.is_empty() { return }
  letters[changed % letters.size] = replacement?.text else ""
  text = "€{letters.join("")}"
  expect matches(pattern, text) == model(pattern.char_list(), text.char_list())
}

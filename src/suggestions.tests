import ./build_log
import ./rules_file { Item, parse }

expect star_quoted("can't turn 'a b' into 'c', or 'd") == "can't turn '*' into '*', or 'd"

expect Item.rule(exact(Signature { file: `a\b.c`, code: "", message: "int *p[]?" })).lines()
  == [`file: a\\b.c`, "code:", `message: int \*p[]\?`]

// The characters that mean something in a pattern, in a log or in the rules file.
pub table Piece | text: Str {
  star          | "*"
  question      | "?"
  backslash     | `\`
  quote         | "'"
  hash          | "#"
  space         | " "
  letter        | "a"
  accent        | "é"
  digit         | "7"
  folder        | "./"
}

pub fn signature_from(file: [Piece], message: [Piece]) -> Signature {
  line = "{file.map(piece => piece.text).join("")}:1: error: x{message.map(piece => piece.text).join("")}"
  groups.merge(build_log.messages(line))[0].signature
}

test "a suggested rule matches its group, and reads back the same" (
  file: List<Piece>,
  message: List<Piece>,
) {
  signature = signature_from(file, message)
  for rule in [exact(signature), for_any_name(signature)] {
    expect rule.matches(signature)
    expect parse(Item.rule(rule).lines().join("\n")) == [:rule(rule)]
  }
}

test "an exact rule matches no other group" (a: List<Piece>, b: List<Piece>) {
  (first, second) = (signature_from([], a), signature_from([], b))
  expect exact(first).matches(second) == (first == second)
}

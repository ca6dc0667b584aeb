import ./build_log

const unused = Signature { file: "src/a.c", code: "-Wunused", message: "unused 'x'" }

test "each of a rule's patterns has to match all of its field" {
  expect Rule { file: "*.c", code: "-W*", message: "unused '?'" }.matches(unused)
  expect not Rule { file: "a.c", code: "*", message: "*" }.matches(unused)
  expect not Rule { file: "*", code: "", message: "*" }.matches(unused)
  expect not Rule { file: "*", code: "*", message: "unused" }.matches(unused)
}

expect star_quoted("can't turn 'a b' into 'c', or 'd") == "can't turn '*' into '*', or 'd"

expect exact(Signature { file: `a\b.c`, code: "", message: "int *p[]?" }).lines()
  == [`file: a\\b.c`, "code:", `message: int \*p[]\?`]

test "comments, blank lines and spacing are skipped" {
  text = "\u{feff}# old\r\nfile: a #1.c \r\n\n  code:\nmessage:x: y\nfile: *\ncode: *\nmessage: *"
  expect parse(text) == [
    Rule { file: "a #1.c", code: "", message: "x: y" },
    Rule { file: "*", code: "*", message: "*" },
  ]
}

expect parse("") == []
expect parse("file: a\nmessage: b") fails SyntaxError { line_number: 2, field: "code" }
expect parse("file: a\ncode: b\n") fails SyntaxError { line_number: 3, field: "message" }
expect parse("# hello\nhello") fails SyntaxError { line_number: 2, field: "file" }

// The characters that mean something in a pattern, in a log or in the rules file.
table Piece | text: Str {
  star      | "*"
  question  | "?"
  backslash | `\`
  quote     | "'"
  hash      | "#"
  space     | " "
  letter    | "a"
  accent    | "é"
  digit     | "7"
  folder    | "./"
}

fn signature_from(file: [Piece], message: [Piece]) -> Signature {
  line = "{file.map(piece => piece.text).join("")}:1: error: x{message.map(piece => piece.text).join("")}"
  groups.merge(build_log.messages(line))[0].signature
}

test "a suggested rule matches its group, and reads back the same" (
  file: List<Piece>,
  message: List<Piece>,
) {
  signature = signature_from(file, message)
  for rule in [exact(signature), for_any_name(signature)] {
    expect rule.matches(signature)
    expect parse(rule.lines().join("\n")) == [rule]
  }
}

test "an exact rule matches no other group" (a: List<Piece>, b: List<Piece>) {
  (first, second) = (signature_from([], a), signature_from([], b))
  expect exact(first).matches(second) == (first == second)
}

test "any rule that can be typed reads back the same" (file: Text, code: Text, message: Text) {
  typed = parse("file:{file}\ncode:{code}\nmessage:{message}") catch _ { return }
  for rule in typed { expect parse(rule.lines().join("\n")) == [rule] }
}

test "added rules read back after the old ones, however the file ends" (
  file: List<Piece>,
  message: List<Piece>,
) {
  signature = signature_from(file, message)
  added = [exact(signature), for_any_name(signature)]
  text = each("", "\u{feff}")
    + each("", "# note", "file: a\r\ncode:\r\nmessage: b\\")
    + each("", "\r", "\n", "\r\n")
  expect append(text, added).utf8() is some(saved) and parse(saved) == parse(text) + added
}

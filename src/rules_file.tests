import ./build_log
import ./rules { unused }
import ./suggestions { Piece, exact, for_any_name, signature_from }

test "comments, blank lines and spacing are skipped" {
  text = "\u{feff}# old\r\nfile: a #1.c \r\n\n  code:\nmessage:x: y\nfile: *\ncode: *\nmessage: *"
  expect parse(text) == [
    :rule(Rule { file: "a #1.c", code: "", message: "x: y" }),
    :rule(Rule { file: "*", code: "*", message: "*" }),
  ]
}

expect parse("") == []
expect parse("file: a\nmessage: b") fails SyntaxError { line_number: 2, field: "code" }
expect parse("file: a\ncode: b\n") fails SyntaxError { line_number: 3, field: "message" }
expect parse("# hello\nhello") fails SyntaxError { line_number: 2, field: "file" }

const blocker_text = "blocker-file: src/a.c\nblocker-code: -Wunused\nblocker-message: unused 'x'\n"

test "blockers and rules come in any order, with comments and spacing" {
  odd = "  blocker-file:\n\n# why\nblocker-code:?\r\nblocker-message:  int *p\\ \n"
  expect parse("{blocker_text}file: *\ncode:\nmessage: *\n{odd}") == [
    :blocker(unused),
    :rule(Rule { file: "*", code: "", message: "*" }),
    :blocker(Signature { file: "", code: "?", message: `int *p\` }),
  ]
}

test "a blocker's missing or misplaced line is a mistake" {
  (text, line_number, field) = each(
    ("blocker-code:\nblocker-message: m", 1, "blocker-file"),
    ("blocker-file: a\ncode:\nblocker-message: m", 2, "blocker-code"),
    ("blocker-file: a\nblocker-message: m\nblocker-code:", 2, "blocker-code"),
    ("blocker-file: a\nblocker-code:\nmessage: m", 3, "blocker-message"),
    ("blocker-file: a\nblocker-code:\n", 3, "blocker-message"),
    ("file: a\nblocker-code:\nmessage: m", 2, "code"),
    ("file: a\ncode:\n{blocker_text}", 3, "message"),
  )
  expect parse(text) fails SyntaxError(mistake) and mistake == SyntaxError { line_number, field }
}

test "a blocker is written as its exact fields, with nothing after an empty one's label" {
  odd = Signature { file: "", code: "", message: `*?\` }
  expect append("", [:blocker(unused), :blocker(odd)]).utf8()
    == "{blocker_text}\nblocker-file:\nblocker-code:\nblocker-message: *?\\\n"
}

test "any rule that can be typed reads back the same" (file: Text, code: Text, message: Text) {
  typed = parse("file:{file}\ncode:{code}\nmessage:{message}") catch _ { return }
  for item in typed { expect parse(item.paragraph()) == [item] }
}

test "added rules and blockers read back after the old ones, however the file ends" (
  file: List<Piece>,
  message: List<Piece>,
) {
  signature = signature_from(file, message)
  both_rules: List<Item> = [:rule(exact(signature)), :rule(for_any_name(signature))]
  added = each(both_rules, both_rules + [:blocker(signature)], [:blocker(signature)])
  text = each("", "\u{feff}")
    + each("", "# note", "file: a\r\ncode:\r\nmessage: b\\", blocker_text.trim())
    + each("", "\r", "\n", "\r\n")
  expect append(text, added).utf8() is some(saved) and parse(saved) == parse(text) + added
}

// Each form of message takes its file, code and text from its line in a different way.
test "any group of any log reads back as the same blocker" (file: Text, code: Text, said: Text) {
  pad = each("", " ", "\t\u{c}", "\u{a0}")
  (place, flag, text) = (pad + file + pad, pad + code + pad, pad + said + pad)
  log = """
    {place}:1:2: error: {text} [-W{flag}]
    {place}(1,2): warning C1{flag}: {text} [a.vcxproj]
    {place}.py:1:2: E501 {text}
    ld: a.o:{place}:(.text+0x1): {text}
    a.o:{place}:f: error: {text}
    error[E1{flag}]: {text}
     --> {place}:1:2
    {place}
      1:2  error  {text}  {flag}
    error:
    """
  blockers = groups.merge(build_log.messages(log)).map(group => Item.blocker(group.signature))
  expect append("", blockers).utf8() is some(saved) and parse(saved) == blockers
}

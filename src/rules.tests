pub const unused = Signature { file: "src/a.c", code: "-Wunused", message: "unused 'x'" }

test "each of a rule's patterns has to match all of its field" {
  expect Rule { file: "*.c", code: "-W*", message: "unused '?'" }.matches(unused)
  expect not Rule { file: "a.c", code: "*", message: "*" }.matches(unused)
  expect not Rule { file: "*", code: "", message: "*" }.matches(unused)
  expect not Rule { file: "*", code: "*", message: "unused" }.matches(unused)
}

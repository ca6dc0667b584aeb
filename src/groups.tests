import ./build_log

fn merged(log: Str) -> List<Text> {
  merge(build_log.messages(log)).map(group => {
    Signature { file, code, message } = group.signature
    "{group.count} {group.severity.name} {file}|{code}|{message}"
  })
}

expect normalize("argument  2 at 0x7fFe, 3.5") == "argument <n> at <n>, <n>.<n>"
expect normalize("u8 x_1 3rd é") == "u8 x_1 3rd é"
expect normalize("‘a’ `b' `c`") == "'a' 'b' 'c'"
expect merged("") == []

test "messages merge only if their file, code and normalized message agree" {
  log = """
    a.c:1:1: warning: ‘x’ needs 4 bytes [-Wsize]
    b.c:1:1: warning: ‘x’ needs 4 bytes [-Wsize]
    a.c:1:1: warning: ‘x’ needs 4 bytes [-Wroom]
    a.c:1:1: warning: ‘y’ needs 4 bytes [-Wsize]
    ./a.c:9:2: warning: 'x' needs 16 bytes [-Wsize]
    a.c:1:1: warning: ‘x’ needs 4 bytes [-Wsize]
    """
  expect merged(log) == [
    "3 warning a.c|-Wsize|'x' needs <n> bytes",
    "1 warning b.c|-Wsize|'x' needs <n> bytes",
    "1 warning a.c|-Wroom|'x' needs <n> bytes",
    "1 warning a.c|-Wsize|'y' needs <n> bytes",
  ]
}

test "a group with any error in it comes before the warnings" {
  log = """
    a.c:1: warning: first
    a.c:2: warning: mixed
    a.c:3: error: last
    a.c:4: error: mixed
    a.c:5: warning: mixed
    """
  expect merged(log) == ["3 error a.c||mixed", "1 error a.c||last", "1 warning a.c||first"]
  expect merge(build_log.messages(log))[0].example == "a.c:2: warning: mixed"
}

type Name = a | b

test "a log's counts match a plain count of its lines" (lines: List<(Name, Name, Name, u16)>) {
  log = lines.map(((file, code, name, n)) => "{file}.c:{n}: error: {name} is {n} [-W{code}]")
  var expected = List<Text>()
  for (file, code, name, _) in lines {
    count = lines.count(other => other.0 == file and other.1 == code and other.2 == name)
    expected.push_unique("{count} error {file}.c|-W{code}|{name} is <n>")
  }

  expect merged(log.join("\n")) == expected
}

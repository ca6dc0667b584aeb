fn found(log: Str) -> List<Text> {
  messages(log).map(each => "{each.severity.name}|{each.file}|{each.code}|{each.text}")
}

test "GCC's errors and warnings are messages, and what surrounds them isn't" {
  log = """
    gcc -Wall -c a.c
    In file included from b.h:2,
                     from a.c:1:
    a.h: In function ‘helper’:
    a.h:1:32: warning: unused variable ‘x’ [-Wunused-variable]
        1 | case 1: error: puts("a.c:1: error: no");
          |                                ^~~~~~
    12345 | a.c:1: error: in a comment
    a.cpp:9:4:   required from here
    a.c:2:58: error: ‘foo’ undeclared
    a.c:2:58: note: each undeclared identifier is reported only once
    cc1: fatal error: nope.c: No such file or directory
    12:30:45: Running steps
    make: *** [Makefile:2: all] Error 1
    """
  expect found(log) == [
    "warning|a.h|-Wunused-variable|unused variable ‘x’",
    "error|a.c||‘foo’ undeclared",
    "error|cc1||nope.c: No such file or directory",
  ]
}

test "a linker's messages belong to the file that they name, or else to the linker" {
  log = """
    /usr/bin/ld: b.o:(.data+0x0): multiple definition of `v'; a.o:(.data+0x0): first defined here
    /usr/bin/ld: l.o: in function `main':
    l.c:(.text+0xa): undefined reference to `f'
    /usr/bin/ld: l.c:(.text+0x11): undefined reference to `f'
    /usr/bin/ld: l.c:7: warning: the `gets' function is dangerous
    /usr/bin/ld: cannot find -lnope: No such file or directory
    ld.lld: error: undefined symbol: f
    >>> referenced by l.c:1
    collect2: error: ld returned 1 exit status
    """
  expect found(log) == [
    "error|b.o||multiple definition of `v'; a.o:(.data+0x0): first defined here",
    "error|l.c||undefined reference to `f'",
    "error|l.c||undefined reference to `f'",
    "warning|l.c||the `gets' function is dangerous",
    "error|/usr/bin/ld||cannot find -lnope: No such file or directory",
    "error|ld.lld||undefined symbol: f",
    "error|collect2||ld returned 1 exit status",
  ]
}

// These are from GNU ld 2.40, with shorter paths.
test "GNU ld's messages are found wherever it puts its own name and the object's" {
  log = """
    /usr/bin/ld: Scrt1.o: in function `_start':
    (.text+0x17): undefined reference to `main'
    /usr/bin/ld: cc1.ltrans0.ltrans.o: in function `main':
    <artificial>:(.text.startup+0x31): undefined reference to `h'
    /usr/bin/ld: cc2.o: in function `main':
    /my proj/l.c:2: undefined reference to `h'
    /usr/bin/ld: cc2.o:/my proj/l.c:1: undefined reference to `v'
    /usr/bin/ld: ./libl.a(l.o):l.c:(.text+0x1e): more undefined references to `g' follow
    /usr/bin/ld: n.o: warning: relocation against `z' in read-only section `.text'
    x86_64-linux-gnu-ld.bfd: cannot find nope.o: No such file or directory
    ld:x.ld:0: syntax error
    """
  expect found(log) == [
    "error|||undefined reference to `main'",
    "error|<artificial>||undefined reference to `h'",
    "error|/my proj/l.c||undefined reference to `h'",
    "error|/my proj/l.c||undefined reference to `v'",
    "error|l.c||more undefined references to `g' follow",
    "warning|n.o||relocation against `z' in read-only section `.text'",
    "error|x86_64-linux-gnu-ld.bfd||cannot find nope.o: No such file or directory",
    "error|x.ld||syntax error",
  ]
}

test "a place in a section is ld's, even with no heading above it" {
  expect found("(.text+0x20): undefined reference") == ["error|||undefined reference"]
  expect found("a.o:my a.c:(.text+0x5): undefined reference")
    == ["error|my a.c||undefined reference"]
}

// These are from the gold of binutils 2.40, with shorter paths.
test "gold's messages belong to their source, whatever the symbol is called" {
  log = """
    cc1.o:m x.cc:function ns::A::operator|(int): error: undefined reference to 'k(int)'
    cc1.o:m x.cc:function ns::operator"" _km(long double): error: undefined reference to 'k(int)'
    cc1.o:m x.cc:ns::a: error: undefined reference to 'vtable for ns::A'
    cc2.o:o.cc:function s[abi:cxx11](): error: undefined reference to 'k(int)'
    cc3.o:w.c:function main: warning: the `gets' function is dangerous
    cc4.ltrans0.ltrans.o:<artificial>:p: error: undefined reference to 'g'
    """
  expect found(log) == [
    "error|m x.cc||undefined reference to 'k(int)'",
    "error|m x.cc||undefined reference to 'k(int)'",
    "error|m x.cc||undefined reference to 'vtable for ns::A'",
    "error|o.cc||undefined reference to 'k(int)'",
    "warning|w.c||the `gets' function is dangerous",
    "error|<artificial>||undefined reference to 'g'",
  ]
}

test "a place that isn't an object, a source and a name stays whole" {
  place = each(
    "a.o:function _start",
    "a.o:function ns::f(int)",
    "a.o:function s[abi:cxx11]()",
    `a.o:C:\p\l.c`,
    "a.o::p",
    "a.obj:l.c:p",
    "a.so:l.c:p",
  )
  expect found("{place}: error: no") == ["error|{place}||no"]
}

test "gold's place makes no message of an excerpt, a note or a line with no label" {
  line = each(
    "12345 | a.o:l.c:p: error: no",
    "puts(\"a.o:l.c:p: error: no\");",
    "  a.o:l.c:p: error: no",
    "a.o:l.c:p: note: no",
    "a.o:l.c:p: no",
  )
  expect found(line) == []
}

test "rustc's place is on the next line" {
  log = """
    error[E0308]: mismatched types
     --> r.rs:1:37
      |
    1 | error: String,
      = note: expected `i32`
    help: try this
     --> r.rs:2:1
    s.rs:1:2: error[E0425]: cannot find `x`
    error: aborting due to 2 previous errors
    """
  expect found(log.replace("\n", each("\n", "\r\n"))) == [
    "error|r.rs|E0308|mismatched types",
    "error|s.rs|E0425|cannot find `x`",
    "error|||aborting due to 2 previous errors",
  ]
  expect messages(log)[0].line == "r.rs:1:37: error[E0308]: mismatched types"
}

// These are from rustc 1.95, without their excerpts.
test "rustc's text can have several lines before its place" {
  log = """
    warning: use of deprecated function `old`: line one
             line two
     --> src/main.rs:6:21
    error: 
           enable a feature
     --> t.rs:1:1
    error: a
           
           b.rs:1:2: error: c
      --> u.rs:10:1
    """
  expect found(log) == [
    "warning|src/main.rs||use of deprecated function `old`: line one line two",
    "error|t.rs||enable a feature",
    "error|u.rs||a b.rs:1:2: error: c",
  ]
}

test "the lines of a change that rustc suggests aren't messages" {
  log = """
    help: consider removing the borrow
       |
    11 -     f(&1); // TODO: warning: slow
    11 +     f(1); // TODO: warning: slow
       |

    error: aborting due to 1 previous error
    """
  expect found(log) == ["error|||aborting due to 1 previous error"]
}

test "MSVC and tsc put the code after the label" {
  log = """
    a.cpp(12,5): error C2065: 'x': undeclared identifier
    a.obj : error LNK2019: unresolved external symbol f
    LINK : fatal error LNK1120: 1 unresolved externals
    src/a.ts(3,1): error TS2304: Cannot find name 'y'.
    """
  expect found(log) == [
    "error|a.cpp|C2065|'x': undeclared identifier",
    "error|a.obj|LNK2019|unresolved external symbol f",
    "error|LINK|LNK1120|1 unresolved externals",
    "error|src/a.ts|TS2304|Cannot find name 'y'.",
  ]
}

test "MSVC's messages about its options are found, and it may put a space before the colon" {
  log = """
    cl : Command line error D8021 : invalid numeric argument '/Wextra'
    cl : Command line warning D9025 : overriding '/W3' with '/W4'
    a.cpp(12) : error C2065: 'x' : undeclared identifier
    """
  expect found(log) == [
    "error|cl|D8021|invalid numeric argument '/Wextra'",
    "warning|cl|D9025|overriding '/W3' with '/W4'",
    "error|a.cpp|C2065|'x' : undeclared identifier",
  ]
}

test "a line that's nearly one of make's errors isn't a message" {
  line = each(
    " make: *** indented.  Stop.",
    "my make: *** a space.  Stop.",
    ": *** no name.  Stop.",
    "web|make: *** a prefix.  Stop.",
    "make *** no colon.  Stop.",
    "make: no stars.  Stop.",
    "make: ***joined.  Stop.",
    "make: *** Stop. is not last",
    "make: *** [No rule to make target] Error 1",
  )
  expect found(line) == []
}

expect found("make: *** x.  Stop. ") == ["error|make||*** x.  Stop."]
expect found("rules.mk:1: *** missing separator") == ["error|rules.mk||*** missing separator"]
expect found("Makefile:3: warning: overriding recipe") == ["warning|Makefile||overriding recipe"]

test "a line that's nearly one of Go's errors with no position isn't a message" {
  line = each(
    "imports ex/a from b.go: import cycle not allowed",
    "\tex/a from b.go: import cycle not allowed",
    "\timports ex/a from b.go import cycle not allowed",
    "\timports ex/a from b.go: import cycle not allowed here",
    "\timports ex/a from b.go in test",
    "\truntime.main_main·f: function main is undeclared in the main package",
    "runtime.main_main·f: relocation target main.main not defined",
  )
  expect found(line) == []
}

test "a label is still a label if no text follows it" {
  expect found("e.c:1:21: warning: \ne.c:2:1: note: ") == ["warning|e.c||"]
  expect found("error:") == []  // Old versions of Clang quote a goto's label like this.
}

test "an ESLint row's file is the nearest line above that's neither blank nor indented" {
  log = "  1:1  error  a\nx.js\n./y.js \n\n \n\u{1b}[0m\n  z.js\n\t2:2  warning  b  semi"
  expect found(log) == ["error|||a", "warning|y.js|semi|b"]
  expect messages(log).map(each => each.line) == ["1:1  error  a", "./y.js:2:2  warning  b  semi"]
}

test "an ESLint row's code is its last word, if two spaces set that off from the text" {
  expect found("  1:1  error  semi") == ["error|||semi"]
  expect found("  1:1  error  a  b c") == ["error|||a  b c"]
  expect found("  1:1  error  a  b   c  ") == ["error||c|a  b"]
}

test "a line that's nearly an ESLint row isn't a message" {
  line = each(
    "1:1  error  unindented",
    "  1:1 error  one space",
    "  1:1  error one  space",
    "  1  error  no column",
    "  1:  error  no column",
    "  12:30:45  error  a time",
    "  1:1  note  another label",
    "  1:1  error  ",
    "  7 |  1:1  error  an excerpt",
  )
  expect found("a.js\n{line}") == []
}

// None of these is a Python linter's code and then its text.
const without_codes: List<Text> = [
  "T12 short",
  "501 no letter",
  "e501 small",
  "E501x more",
  "E5E501 mixed",
  "E501:joined up",
  "E501:: twice",
  "invalid-name other",
  "[*] E501 second",
  "E501",
  "E501: ",
  "F401 [*]",
  "F401 [*]  ",
]

test "Ruff's full form needs a code, a text, and a Python file on the next line" {
  expect found("F401  [*]  unused\n--> a.py:1:1") == ["error|a.py|F401|unused"]
  expect found("F401 [*]x\n --> a.py:1:1") == ["error|a.py|F401|[*]x"]
  for line in without_codes { expect found("{line}\n --> a.py:1:1") == [] }
  for file in ["a.rs", "a.pyx", "a.py/b.c", "a.py/2", "a.happy"] {
    expect found("F401 unused\n --> {file}:1:1") == []
  }

  expect found("  F401 indented\n --> a.py:1:1") == []
  expect found("F401 unused\n  |\n --> a.py:1:1") == []
  expect found("warning: F401 labeled\n --> a.py:1:1") == ["warning|a.py||F401 labeled"]
}

test "a one-line message has a code only if that begins it, and it's about a Python file" {
  for body in without_codes {
    expect found("a.py:1:1: {body}") == ["error|a.py||{body.trim()}"]
  }

  for file in ["a.go", "a.pyx", "a.py/b.c", "a.py/2", `a.py\2`, "bin/.envrc"] {
    expect found("{file}:1:1: E501 long") == ["error|{file}||E501 long"]
  }

  expect found("a.py:1:1: warning: E501 labeled") == ["warning|a.py||E501 labeled"]
  expect found("ld: a.py:1: E501 from the linker") == ["error|a.py||E501 from the linker"]
}

test "a code doesn't make a message of an excerpt, or of a line with no position" {
  start = each("  a.py:1:1", "7 | # a.py:1:1", "print(\"a.py:1:1", "a.py")
  expect found("{start}: E501 long") == []
}

test "a line about a file with no extension needs a code, and a letter in the file's own name" {
  for body in without_codes { expect found("bin/deploy:1:1: {body}") == [] }
  for place in ["12:30:45", "bin/2:1:1", "①:1:1", "  bin/deploy:1:1", "bin/deploy"] {
    expect found("{place}: E501 long") == []
  }
}

expect found("error 404.py:1:1: E501 long") == ["error|error 404.py|E501|long"]

test "a space in a path doesn't hide a message, or turn its first word into a label" {
  log = """
    help center/h.c:1:16: error: ‘y’ undeclared
    Error Handling/e.c:1:16: error: ‘y’ undeclared
    Error Handling/e.c:1:16: note: each undeclared identifier is reported only once
    sub/my file.go:2:11: undefined: y
    2027/01/07 12:00:00 main.go:12: this is a program's own log
    """
  expect found(log) == [
    "error|help center/h.c||‘y’ undeclared",
    "error|Error Handling/e.c||‘y’ undeclared",
    "error|sub/my file.go||undefined: y",
  ]
}

// Only a word with a digit in it is a code.
expect found("a.go:1:2: error value: not used") == ["error|a.go||error value: not used"]

test "a warning keeps its code under -Werror" {
  flag = each("-Wshadow", "-Werror=shadow", "-Werror,-Wshadow")
  expect found("a.c:1:2: error: shadowed [{flag}]") == ["error|a.c|-Wshadow|shadowed"]
}

expect found("a.c:1: error: no match [with T = int]") == ["error|a.c||no match [with T = int]"]
expect found("./g.go:3:23: undefined: y") == ["error|g.go||undefined: y"]
expect found("  a.c:1: warning: nested") == ["warning|a.c||nested"]
expect found(`C:\my src\a.c:1:2: error: no`) == [`error|C:\my src\a.c||no`]
expect found("a.c:1: error: x\r\n[3/9]\rb.c:1: error: y") == ["error|a.c||x", "error|b.c||y"]

test "colors and links are removed, and other controls can't reach the terminal" {
  link_end = each("\u{7}", "\u{1b}\\")
  place = "\u{1b}[01m\u{1b}[Ka.c:2:22:\u{1b}[m\u{1b}[K"
  flag = "\u{1b}]8;;https://example.org{link_end}-Wall\u{1b}]8;;{link_end}"
  expect found("{place} warning: a\tb\u{8} [{flag}]") == ["warning|a.c|-Wall|a b\u{fffd}"]
}

expect found("a.c:1: error: a\u{f}b (B\u{1b}(B\u{1b}[m\u{f}")
  == ["error|a.c||a\u{fffd}b (B\u{fffd}"]

test "whatever a line holds, its message is safe to print" (file: Text, text: Text) {
  log = each(
    "{file}:1: error: {text}",
    "{file}\n  1:1  error  {text}",
    "F401 {text}\n --> {file}.py:1:1",
    "{file}.py:1:1: F401 {text}",
  )
  for each in messages(log) {
    for field in [each.file, each.code, each.text, each.line] {
      expect not field.has_controls() and field == field.trim()
    }
  }
}

test "a line that's only a prefix is as an empty one, which doesn't part a text from its place" {
  blank = each(
    "",
    "2027-01-07T15:07:00Z",
    "2027-01-07T15:07:00Z ",
    "\u{1b}[90m2027-01-07T15:07:00Z\u{1b}[0m ",
    "##[error]",
    "  1>",
  )
  expect found("F401 unused\n{blank}\n --> a.py:1:1") == ["error|a.py|F401|unused"]
}

test "a line of only colors ends a suggested change, with or without a prefix" {
  prefix = each("", "2027-01-07T15:07:00Z ", "##[error]", "  1>")
  expect found("help: this\n{prefix}\u{1b}[0m\n1 - a.c:1: error: no") == ["error|1 - a.c||no"]
}

test "a project is dropped only from the end of a text, and only after a space" {
  expect found("a.c:1: error C1: x [y] [a.vcxproj]") == ["error|a.c|C1|x [y]"]
  text = each("[a.vcxproj]", "x[a.vcxproj]", "x a.vcxproj]", "x [a.vcxproj] y", "x [a.csproj]")
  expect found("a.c:1: error C1: {text}") == ["error|a.c|C1|{text}"]
}

test "only the last of two projects is dropped, in every form" {
  two = " [a.vcxproj] [b.vcxproj]"
  expect found("a.c:1: error C1: x{two}") == ["error|a.c|C1|x [a.vcxproj]"]
  expect found("  1:1  error  x{two}") == ["error|||x [a.vcxproj]"]
  expect found("make: *** No rule to make target{two}")
    == ["error|make|a.vcxproj|*** No rule to make target"]
  expect found("make: *** x.  Stop.{two}") == []
  expect found("\timports a: import cycle not allowed{two}") == []
}

test "a text that's only a project is kept, in every form" {
  expect found("  1:1  error  [A.vcxproj]") == ["error|||[A.vcxproj]"]
  expect found("a.py:1: E501 [A.vcxproj]") == ["error|a.py|E501|[A.vcxproj]"]
  expect found("a [b.c:1: error: A.vcxproj]") == ["error|a [b.c||A.vcxproj]"]
}

test "one letter and a colon are a drive before a linker, but gold's source may be one letter" {
  expect found("C:bin/ld: cannot find -lz") == ["error|C:bin/ld||cannot find -lz"]
  expect found("a.o:x:f: error: no") == ["error|x||no"]
  expect found("a.o:C:/x.c:f: error: no") == ["error|C:/x.c||no"]
}

test "a color that's inside a line's prefixes doesn't part a text from its place" {
  time = "2027-01-07T15:07:00Z"
  blank = each("{time}\u{1b}[0m", "\u{1b}[0m{time} ", "{time} \u{1b}[0m1>\u{1b}[0m")
  expect found("F401 unused\n{blank}\n --> a.py:1:1") == ["error|a.py|F401|unused"]
}

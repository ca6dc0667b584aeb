fn found(log: Str) -> List<Text> {
  messages(log).map(each => "{each.severity.name}|{each.file}|{each.code}|{each.text}")
}

test "GCC's errors and warnings are messages, and what surrounds them isn't" {
  log = """
    gcc -Wall -c a.c
    In file included from b.h:2,
                     from a.c:1:
    a.h: In function ‘helper’:
    a.h:1:32: warning: unused variable ‘x’ [-Wunused-variable]
        1 | case 1: error: puts("a.c:1: error: no");
          |                                ^~~~~~
    12345 | a.c:1: error: in a comment
    a.cpp:9:4:   required from here
    a.c:2:58: error: ‘foo’ undeclared
    a.c:2:58: note: each undeclared identifier is reported only once
    cc1: fatal error: nope.c: No such file or directory
    12:30:45: Running steps
    make: *** [Makefile:2: all] Error 1
    """
  expect found(log) == [
    "warning|a.h|-Wunused-variable|unused variable ‘x’",
    "error|a.c||‘foo’ undeclared",
    "error|cc1||nope.c: No such file or directory",
  ]
}

test "a warning keeps its code under -Werror" {
  flag = each("-Wshadow", "-Werror=shadow", "-Werror,-Wshadow")
  expect found("a.c:1:2: error: shadowed [{flag}]") == ["error|a.c|-Wshadow|shadowed"]
}

expect found("a.c:1: error: no match [with T = int]") == ["error|a.c||no match [with T = int]"]
expect found("./g.go:3:23: undefined: y") == ["error|g.go||undefined: y"]
expect found("  a.c:1: warning: nested") == ["warning|a.c||nested"]
expect found(`C:\my src\a.c:1:2: error: no`) == [`error|C:\my src\a.c||no`]
expect found("a.c:1: error: x\r\n[3/9]\rb.c:1: error: y") == ["error|a.c||x", "error|b.c||y"]

expect tidy_path("./src/net/../common.h") == "src/common.h"
expect tidy_path("../../a.h") == "../../a.h"
expect tidy_path("/usr/lib/../include/a.h") == "/usr/include/a.h"

test "colors and links are removed, and other controls can't reach the terminal" {
  link_end = each("\u{7}", "\u{1b}\\")
  place = "\u{1b}[01m\u{1b}[Ka.c:2:22:\u{1b}[m\u{1b}[K"
  flag = "\u{1b}]8;;https://example.org{link_end}-Wall\u{1b}]8;;{link_end}"
  expect found("{place} warning: a\tb\u{8} [{flag}]") == ["warning|a.c|-Wall|a b\u{fffd}"]
}

test "whatever a line holds, its message is safe to print" (file: Text, text: Text) {
  for each in messages("{file}:1: error: {text}") {
    for field in [each.file, each.code, each.text, each.line] {
      expect not field.has_controls() and field == field.trim()
    }
  }
}

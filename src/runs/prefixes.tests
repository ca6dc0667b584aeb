// Logs with what CI, MSBuild and scripts add to a tool's lines.
import server/scenarios { CommandResult, run_command, write_file }
import /src/main { unused_in_util, with_tool }
import ./screens { groups_in }

test "repeats merge whatever time is before them, and a rule hides them" with scenarios {
  log = """
    \u{feff}2027-01-07T15:07:00.0047514Z h.h:2:31: warning: unused variable 'z' [-Wunused-variable]
    2027-01-07T15:07:00.0047600Z     2 | int z; // a.c:1: error: no
    [2027-01-07T15:07:01.009Z] h.h:2:31: warning: unused variable 'z' [-Wunused-variable]
    2027-01-07T15:07:02Z h.h:2:31: warning: unused variable 'z' [-Wunused-variable]
    h.h:2:31: warning: unused variable 'z' [-Wunused-variable]
    \u{1b}[90m2027-01-07T15:07:03.5Z\u{1b}[0m vendor/v.c:9:1: warning: unused variable 'q' [-Wunused-variable]
    2027-01-07T15:07:04.1Z /usr/bin/ld: main.o: in function `main':
    2027-01-07T15:07:04.2Z main.c:(.text+0x5): undefined reference to `g'

    """
  with_tool(() => {
    expect groups_in(log, rules: "file: vendor/*\ncode: *\nmessage: *\n") == """
      Found 3 groups (6 messages). Saved rules hide 1 group (1 message).
      Group 1 of 3: 1 error | main.c | (none) | undefined reference to 'g'
        main.c:(.text+0x5): undefined reference to `g'
      Group 2 of 3: 4 warnings | h.h | -Wunused-variable | unused variable 'z'
        h.h:2:31: warning: unused variable 'z' [-Wunused-variable]
      """
  })
}

test "messages of several lines are read behind CI's times and marks" with scenarios {
  log = """
    2027-01-07T15:08:00.1234567Z /p/src/app.js\r
    2027-01-07T15:08:00.1234567Z ##[warning]  3:1  warning  Unexpected console statement  no-console\r
    2027-01-07T15:08:00.1234567Z\r
    2027-01-07T15:08:00.1234567Z ##[error]  9:1  warning  Unexpected console statement  no-console\r
    2027-01-07T15:08:00.1234567Z \r
    2027-01-07T15:08:00.1234567Z error[E0308]: mismatched types\r
    2027-01-07T15:08:00.1234567Z \r
    2027-01-07T15:08:00.1234567Z  --> src/main.rs:2:18\r
    2027-01-07T15:08:00.1234567Z   |\r
    ##[error]./main.go:3:6: undefined: run\r
    2027-01-07T15:08:00.1234567Z ##[error]Process completed with exit code 1.\r

    """
  with_tool(() => {
    expect groups_in(log) == """
      Found 3 groups (4 messages).
      Group 1 of 3: 1 error | src/main.rs | E0308 | mismatched types
        src/main.rs:2:18: error[E0308]: mismatched types
      Group 2 of 3: 1 error | main.go | (none) | undefined: run
        ./main.go:3:6: undefined: run
      Group 3 of 3: 2 warnings | /p/src/app.js | no-console | Unexpected console statement
        /p/src/app.js:3:1  warning  Unexpected console statement  no-console
      """
  })
}

test "what only looks like a prefix or a project is kept" with scenarios {
  log = """
    2027-01-07T15:07:00Z.c:1:1: error: expected ';'
    15:07:00 a.c:1:1: error: expected ';'
    a.c:4:2: error: saw ##[error] and x> in [a.vcxproj] here
    1>2>a.c:1:1: error: expected ';'

    """
  with_tool(() => {
    expect groups_in(log) == """
      Found 4 groups (4 messages).
      Group 1 of 4: 1 error | 2027-01-07T15:07:00Z.c | (none) | expected ';'
        2027-01-07T15:07:00Z.c:1:1: error: expected ';'
      Group 2 of 4: 1 error | 15:07:00 a.c | (none) | expected ';'
        15:07:00 a.c:1:1: error: expected ';'
      Group 3 of 4: 1 error | a.c | (none) | saw ##[error] and x> in [a.vcxproj] here
        a.c:4:2: error: saw ##[error] and x> in [a.vcxproj] here
      Group 4 of 4: 1 error | 2>a.c | (none) | expected ';'
        2>a.c:1:1: error: expected ';'
      """
  })
}

test "a header's warnings merge across MSBuild's projects" with scenarios {
  log = """
    1>------ Build started: Project: a, Configuration: Debug x64 ------\r
         1>C:\\p\\x.h(3,9): warning C4244: 'return': conversion from 'double' to 'int', possible loss of data [C:\\p\\a.vcxproj]\r
    12>C:\\p\\x.h(3,9): warning C4244: 'return': conversion from 'double' to 'int', possible loss of data\r
    2027-01-07T15:08:00.1234567Z      3>C:\\p\\x.h(3,9): warning C4244: 'return': conversion from 'double' to 'int', possible loss of data [C:\\p\\lib\\c.vcxproj]\r
         2>LINK : fatal error LNK1181: cannot open input file 'z.lib' [C:\\p\\my app.vcxproj]\r

    """
  with_tool(() => {
    expect groups_in(log) == """
      Found 2 groups (4 messages).
      Group 1 of 2: 1 error | LINK | LNK1181 | cannot open input file 'z.lib'
        LINK : fatal error LNK1181: cannot open input file 'z.lib' [C:\\p\\my app.vcxproj]
      Group 2 of 2: 3 warnings | C:\\p\\x.h | C4244 | 'return': conversion from 'double' to 'int', possible loss of data
        C:\\p\\x.h(3,9): warning C4244: 'return': conversion from 'double' to 'int', possible loss of data [C:\\p\\a.vcxproj]
      """
  })
}

test "a color that's ended by tput sgr0 loses no message, and changes no file" with scenarios {
  with_tool(() => {
    write_file(".triage-ignore", unused_in_util)
    write_file(
      "log",
      """
        \u{1b}[1mBuilding
        \u{1b}(B\u{1b}[merror[E0425]: cannot find value `x` in this scope
         --> m.rs:1:12
        \u{1b}[1mBuilding
        \u{1b}[m\u{f}error[E0425]: cannot find value `y` in this scope
         --> m.rs:2:12
        \u{1b}[1mCompiling
        \u{1b}(B\u{1b}[mutil.c:1:17: warning: unused variable 'u' [-Wunused-variable]
        \u{1b}[1mCompiling
        \u{1b}[m\u{f}util.c:1:17: warning: unused variable 'u' [-Wunused-variable]
        a.c:4:2: \u{1b}[31merror\u{1b}(B\u{1b}[m: 'n' \u{1b}[1mundeclared\u{1b}[m\u{f}

        """,
    )
    expect run_command("log --check") == CommandResult {
      exit_code: 1,
      stdout: """
        Found 4 groups (5 messages). Saved rules hide 1 group (2 messages).

        Summary: 4 groups = 1 hidden + 3 shown
        Shown: 0 blockers, 0 skipped, 3 not reached
        Not reached:
          1 x m.rs: error: cannot find value 'x' in this scope [E0425]
            m.rs:1:12: error[E0425]: cannot find value `x` in this scope
          1 x m.rs: error: cannot find value 'y' in this scope [E0425]
            m.rs:2:12: error[E0425]: cannot find value `y` in this scope
          1 x a.c: error: 'n' undeclared
            a.c:4:2: error: 'n' undeclared

        """,
    }
  })
}

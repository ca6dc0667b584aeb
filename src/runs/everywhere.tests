// Marking an error as a blocker in every file.
import server/scenarios { CommandResult, read_file, run_command, start_command, write_file }
import /src/main { answer, press, with_tool }
import ./grid
import ./screens { in_short }

test "everywhere takes any severity and a skipped group, but no other code" with scenarios {
  with_tool(() => {
    write_file(
      "build.log",
      """
        a.c:3:5: error: array subscript 4 is above array bounds of 'int[4]' [-Werror=array-bounds]
        b.c:8:5: error: array subscript 4 is above array bounds of 'int[4]'
        c.c:2:5: warning: array subscript 12 is above array bounds of ‘int[8]’ [-Warray-bounds]
        d.c:6:5: warning: array subscript 4 is above array bounds of 'int[4]' [-Wextra]
        e.c:1:5: warning: array subscript 9 is above array bounds of 'int[2]' [-Warray-bounds]

        """,
    )
    expect in_short(answer("skip skip everywhere quit", "build.log")) == """
      Found 5 groups (5 messages).
      Group 1 of 5: 1 error | a.c | -Warray-bounds | array subscript <n> is above array bounds of 'int[<n>]'
        a.c:3:5: error: array subscript 4 is above array bounds of 'int[4]' [-Werror=array-bounds]
      Group 2 of 5: 1 error | b.c | (none) | array subscript <n> is above array bounds of 'int[<n>]'
        b.c:8:5: error: array subscript 4 is above array bounds of 'int[4]'
      Group 3 of 5: 1 warning | c.c | -Warray-bounds | array subscript <n> is above array bounds of 'int[<n>]'
        c.c:2:5: warning: array subscript 12 is above array bounds of ‘int[8]’ [-Warray-bounds]

      Marked 3 groups (3 messages):
        1 x a.c: error: array subscript <n> is above array bounds of 'int[<n>]' [-Warray-bounds]
        1 x c.c: warning: array subscript <n> is above array bounds of 'int[<n>]' [-Warray-bounds]
        1 x e.c: warning: array subscript <n> is above array bounds of 'int[<n>]' [-Warray-bounds]
      Group 4 of 5: 1 warning | d.c | -Wextra | array subscript <n> is above array bounds of 'int[<n>]'
        d.c:6:5: warning: array subscript 4 is above array bounds of 'int[4]' [-Wextra]

      Summary: 5 groups = 0 hidden + 5 shown
      Shown: 3 blockers, 1 skipped, 1 not reached
      Blockers:
        1 x a.c: error: array subscript <n> is above array bounds of 'int[<n>]' [-Warray-bounds]
        1 x c.c: warning: array subscript <n> is above array bounds of 'int[<n>]' [-Warray-bounds]
        1 x e.c: warning: array subscript <n> is above array bounds of 'int[<n>]' [-Warray-bounds]
      Saved 3 blockers to .triage-ignore

      """
  })
}

test "everywhere leaves out the groups that are already blockers" with scenarios {
  with_tool(() => {
    write_file(
      "build.log",
      """
        a.c:1:1: error: 'len' undeclared (first use in this function)
        b.c:2:1: error: 'len' undeclared (first use in this function)
        c.c:3:1: error: 'len' undeclared (first use in this function)
        a.c:4:1: error: 'struct point' has no member named 'z'
        d.c:5:1: error: 'len' undeclared (first use in this function)

        """,
    )
    write_file(
      ".triage-ignore",
      """
        blocker-file: b.c
        blocker-code:
        blocker-message: 'len' undeclared (first use in this function)

        """,
    )
    expect in_short(answer("b e", "build.log")) == """
      Found 5 groups (5 messages).
      Saved blockers: 1 in this log, 0 not in this log.
      Group 1 of 5: 1 error | a.c | (none) | 'len' undeclared (first use in this function)
        a.c:1:1: error: 'len' undeclared (first use in this function)
      Group 3 of 5: 1 error | c.c | (none) | 'len' undeclared (first use in this function)
        c.c:3:1: error: 'len' undeclared (first use in this function)

      Marked 2 groups (2 messages):
        1 x c.c: error: 'len' undeclared (first use in this function)
        1 x d.c: error: 'len' undeclared (first use in this function)
      Group 4 of 5: 1 error | a.c | (none) | 'struct point' has no member named 'z'
        a.c:4:1: error: 'struct point' has no member named 'z'

      Summary: 5 groups = 0 hidden + 5 shown
      Shown: 4 blockers, 0 skipped, 1 not reached
      Blockers:
        1 x a.c: error: 'len' undeclared (first use in this function)
        1 x b.c: error: 'len' undeclared (first use in this function)
        1 x c.c: error: 'len' undeclared (first use in this function)
        1 x d.c: error: 'len' undeclared (first use in this function)
      Saved 3 blockers to .triage-ignore

      """
  })
}

test "everywhere takes a group with no file, and only the very same message" with scenarios {
  with_tool(() => {
    write_file(
      "build.log",
      """
        a.c:1:1: error: unknown type 'T *'
        b.c:2:1: error: unknown type 'T x'
        error: unknown type 'T *'
        c.c:3:1: error: unknown type 'T *' here

        """,
    )
    expect in_short(answer("e e s", "build.log")) == """
      Found 4 groups (4 messages).
      Group 1 of 4: 1 error | a.c | (none) | unknown type 'T *'
        a.c:1:1: error: unknown type 'T *'

      Marked 2 groups (2 messages):
        1 x a.c: error: unknown type 'T *'
        1 x error: unknown type 'T *'
      Group 2 of 4: 1 error | b.c | (none) | unknown type 'T x'
        b.c:2:1: error: unknown type 'T x'

      Marked 1 group (1 message):
        1 x b.c: error: unknown type 'T x'
      Group 4 of 4: 1 error | c.c | (none) | unknown type 'T *' here
        c.c:3:1: error: unknown type 'T *' here

      Summary: 4 groups = 0 hidden + 4 shown
      Shown: 3 blockers, 1 skipped, 0 not reached
      Blockers:
        1 x a.c: error: unknown type 'T *'
        1 x b.c: error: unknown type 'T x'
        1 x error: unknown type 'T *'
      Saved 3 blockers to .triage-ignore

      """
  })
}

test "everywhere leaves a group hidden, by a loaded rule or one of this run" with scenarios {
  rule = "file: a.c\ncode:\nmessage: '*' is wrong\n"
  (loaded, answers) = each((rule, "e q"), ("", "r a e q"))
  with_tool(() => {
    write_file("log", grid.log())
    write_file(".triage-ignore", loaded)
    printed = answer(answers)
    expect printed.contains("\n\nMarked 1 group (1 message):\n{grid.listing([2])}\nGroup 4 of 4")
    expect printed.contains("2 hidden + 2 shown\nShown: 1 blocker, 0 skipped, 1 not reached")
    expect read_file(".triage-ignore") == "{rule}\n{grid.blocker(2)}"
  })
}

test "everywhere saves each file's blocker, so a new file is asked about" with scenarios {
  with_tool(() => {
    write_file(
      "one.log",
      """
        src/a.c:4:32: error: 'struct point' has no member named 'z'
        src/a.c:5:11: error: 'struct point' has no member named 'z'
        src/a.c:5:17: error: 'len' undeclared (first use in this function)
        src/b.c:4:32: error: 'struct point' has no member named 'z'
        src/b.c:6:3: error: 'struct point' has no member named 'w'
        src/c.c:9:14: error: 'struct point' has no member named 'z'
        src/c.c:3:7: warning: unused variable 'n' [-Wunused-variable]

        """,
    )
    expect in_short(answer("e b s s", "one.log")) == """
      Found 6 groups (7 messages).
      Group 1 of 6: 2 errors | src/a.c | (none) | 'struct point' has no member named 'z'
        src/a.c:4:32: error: 'struct point' has no member named 'z'

      Marked 3 groups (4 messages):
        2 x src/a.c: error: 'struct point' has no member named 'z'
        1 x src/b.c: error: 'struct point' has no member named 'z'
        1 x src/c.c: error: 'struct point' has no member named 'z'
      Group 2 of 6: 1 error | src/a.c | (none) | 'len' undeclared (first use in this function)
        src/a.c:5:17: error: 'len' undeclared (first use in this function)
      Group 4 of 6: 1 error | src/b.c | (none) | 'struct point' has no member named 'w'
        src/b.c:6:3: error: 'struct point' has no member named 'w'
      Group 6 of 6: 1 warning | src/c.c | -Wunused-variable | unused variable 'n'
        src/c.c:3:7: warning: unused variable 'n' [-Wunused-variable]

      Summary: 6 groups = 0 hidden + 6 shown
      Shown: 4 blockers, 2 skipped, 0 not reached
      Blockers:
        2 x src/a.c: error: 'struct point' has no member named 'z'
        1 x src/a.c: error: 'len' undeclared (first use in this function)
        1 x src/b.c: error: 'struct point' has no member named 'z'
        1 x src/c.c: error: 'struct point' has no member named 'z'
      Saved 4 blockers to .triage-ignore

      """

    write_file(
      "two.log",
      """
        src/d.c:2:9: error: 'struct point' has no member named 'z'
        src/c.c:9:14: error: 'struct point' has no member named 'z'
        src/e.c:7:1: error: 'struct point' has no member named 'z'

        """,
    )
    expect in_short(answer("e", "two.log")) == """
      Found 3 groups (3 messages).
      Saved blockers: 1 in this log, 3 not in this log.
      Group 1 of 3: 1 error | src/d.c | (none) | 'struct point' has no member named 'z'
        src/d.c:2:9: error: 'struct point' has no member named 'z'

      Marked 2 groups (2 messages):
        1 x src/d.c: error: 'struct point' has no member named 'z'
        1 x src/e.c: error: 'struct point' has no member named 'z'

      Summary: 3 groups = 0 hidden + 3 shown
      Shown: 3 blockers, 0 skipped, 0 not reached
      Blockers:
        1 x src/d.c: error: 'struct point' has no member named 'z'
        1 x src/c.c: error: 'struct point' has no member named 'z'
        1 x src/e.c: error: 'struct point' has no member named 'z'
      Not in this log:
        src/a.c: 'struct point' has no member named 'z'
        src/b.c: 'struct point' has no member named 'z'
        src/a.c: 'len' undeclared (first use in this function)
      Saved 2 blockers to .triage-ignore

      """

    write_file(
      "three.log",
      """
        src/e.c:8:1: error: 'struct point' has no member named 'z'

        """,
    )
    expect run_command("three.log --check") == CommandResult {
      exit_code: 1,
      stdout: """
        Found 1 group (1 message).
        Saved blockers: 1 in this log, 5 not in this log.

        Summary: 1 group = 0 hidden + 1 shown
        Shown: 1 blocker, 0 skipped, 0 not reached
        Blockers:
          1 x src/e.c: error: 'struct point' has no member named 'z'
            src/e.c:8:1: error: 'struct point' has no member named 'z'
        Not in this log:
          src/a.c: 'struct point' has no member named 'z'
          src/b.c: 'struct point' has no member named 'z'
          src/c.c: 'struct point' has no member named 'z'
          src/a.c: 'len' undeclared (first use in this function)
          src/d.c: 'struct point' has no member named 'z'

        """,
    }
  })
}

test "on a terminal, everywhere is picked as the other answers are" with scenarios {
  with_tool(() => {
    write_file("log", grid.log())
    run = start_command("log", has_terminal: true)
    press(run, "Group 1 of 4", each("e\r", "\u{1b}[B\u{1b}[B\r"))
    press(run, "Group 2 of 4", "q\r")
    expect run.wait_for_exit(1m) == 0
    expect run.terminal_output().contains("everywhere: mark it as a blocker in every file")
    expect run.terminal_output().contains("Marked 2 groups (2 messages):")
    expect read_file(".triage-ignore") == "{grid.blocker(0)}\n{grid.blocker(2)}"
  })
}

test "what everywhere marked is saved even if its list can't be printed" with scenarios {
  with_tool(() => {
    write_file("log", grid.log())
    run = start_command("log")
    press(run, "Group 1 of 4", "")
    run.close_output()
    run.type_text("e\n")
    expect run.wait_for_exit(1m) == 141 and run.stderr() == ""
    expect read_file(".triage-ignore") == "{grid.blocker(0)}\n{grid.blocker(2)}"
  })
}

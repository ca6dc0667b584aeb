// Blockers in later runs, and the warning that a rule matches one.
import server/scenarios { CommandResult, read_file, run_command, start_command, write_file }
import /src/main {
  answer, any_undeclared, blocker_n, blocker_x, conflict_warning, conflict_with_n, empty_rules_file,
  press, with_tool,
}
import ./screens { in_short }

test "saved blockers keep their numbers, and are listed with the newly marked" with scenarios {
  with_tool(() => {
    write_file(
      ".triage-ignore",
      """
        blocker-file: z.c
        blocker-code: -Wgone
        blocker-message: clear \u{1b}[2J
        blocker-file: a.c
        blocker-code: -Wunused
        blocker-message: unused variable 'x'
        blocker-file: a.c
        blocker-code:
        blocker-message: '?' *
        blocker-file: z.c
        blocker-code: -Wgone
        blocker-message: clear \u{1b}[2J
        """,
    )
    expect in_short(answer("b s")) == """
      Found 3 groups (4 messages).
      Saved blockers: 1 in this log, 2 not in this log.
      Group 1 of 3: 1 error | a.c | (none) | 'n' undeclared
        a.c:1:5: error: ‘n’ undeclared
      Group 3 of 3: 1 warning | a.c | -Wunused | unused variable 'y'
        a.c:9:9: warning: unused variable ‘y’ [-Wunused]

      Summary: 3 groups = 0 hidden + 3 shown
      Shown: 2 blockers, 1 skipped, 0 not reached
      Blockers:
        1 x a.c: error: 'n' undeclared
        2 x a.c: warning: unused variable 'x' [-Wunused]
      Not in this log:
        z.c: clear \u{fffd}[2J [-Wgone]
        a.c: '?' *
      Saved 1 blocker to .triage-ignore

      """
  })
}

test "deleting a blocker's lines releases it, even during a run" with scenarios {
  with_tool(() => {
    write_file(".triage-ignore", blocker_n)
    run = start_command("log")
    press(run, "Group 2 of 3", "b\n")
    empty_rules_file()
    press(run, "Group 3 of 3", "q\n")
    expect run.wait_for_exit(1m) == 0
    expect read_file(".triage-ignore") == blocker_x
    expect answer("r a q").contains("1 hidden + 2 shown\nShown: 1 blocker")
  })
}

test "blockers are remembered over four builds, of which the last two are checked" with scenarios {
  with_tool(() => {
    write_file(
      "one.log",
      """
        a.c:3:7: warning: unused variable 'lock' [-Wunused-variable]
        a.c:9:5: error: 'len' undeclared
        a.c:12:5: error: 'len' undeclared
        vendor/z.c:1:5: warning: unused variable 'p' [-Wunused-variable]
        vendor/z.c:2:5: warning: unused variable 'q' [-Wunused-variable]
        b.c:4:1: warning: frame size of 2048 bytes is too large [-Wframe-larger-than=]

        """,
    )
    expect in_short(answer("b b r a s", "EDITOR= one.log")) == """
      Found 5 groups (6 messages).
      Group 1 of 5: 2 errors | a.c | (none) | 'len' undeclared
        a.c:9:5: error: 'len' undeclared
      Group 2 of 5: 1 warning | a.c | -Wunused-variable | unused variable 'lock'
        a.c:3:7: warning: unused variable 'lock' [-Wunused-variable]
      Group 3 of 5: 1 warning | vendor/z.c | -Wunused-variable | unused variable 'p'
        vendor/z.c:1:5: warning: unused variable 'p' [-Wunused-variable]
      Set VISUAL or EDITOR to edit rules. This is the suggested one.

      The rule
        file: vendor/z.c
        code: -Wunused-variable
        message: unused variable '*'
      would hide 2 groups (2 messages):
        1 x vendor/z.c: warning: unused variable 'p' [-Wunused-variable]
        1 x vendor/z.c: warning: unused variable 'q' [-Wunused-variable]
      And this rule? [a]ccept, [r]evise, [d]iscard
      Group 5 of 5: 1 warning | b.c | -Wframe-larger-than= | frame size of <n> bytes is too large
        b.c:4:1: warning: frame size of 2048 bytes is too large [-Wframe-larger-than=]

      Summary: 5 groups = 2 hidden + 3 shown
      Shown: 2 blockers, 1 skipped, 0 not reached
      Blockers:
        2 x a.c: error: 'len' undeclared
        1 x a.c: warning: unused variable 'lock' [-Wunused-variable]
      New rule:
        file: vendor/z.c
        code: -Wunused-variable
        message: unused variable '*'
      Saved 1 rule to .triage-ignore
      Saved 2 blockers to .triage-ignore

      """

    write_file(
      "two.log",
      """
        b.c:4:1: error: frame size of 4096 bytes is too large [-Wframe-larger-than=]
        a.c:5:7: warning: unused variable 'tmp' [-Wunused-variable]
        a.c:14:5: error: 'len' undeclared
        vendor/z.c:8:5: warning: unused variable 'r' [-Wunused-variable]

        """,
    )
    expect in_short(answer("b r a", "EDITOR= two.log")) == """
      Found 4 groups (4 messages). Saved rules hide 1 group (1 message).
      Saved blockers: 1 in this log, 1 not in this log.
      Group 1 of 4: 1 error | b.c | -Wframe-larger-than= | frame size of <n> bytes is too large
        b.c:4:1: error: frame size of 4096 bytes is too large [-Wframe-larger-than=]
      Group 3 of 4: 1 warning | a.c | -Wunused-variable | unused variable 'tmp'
        a.c:5:7: warning: unused variable 'tmp' [-Wunused-variable]
      Set VISUAL or EDITOR to edit rules. This is the suggested one.

      The rule
        file: a.c
        code: -Wunused-variable
        message: unused variable 'tmp'
      would hide 1 group (1 message):
        1 x a.c: warning: unused variable 'tmp' [-Wunused-variable]
      And this rule? [a]ccept, [r]evise, [d]iscard

      Summary: 4 groups = 2 hidden + 2 shown
      Shown: 2 blockers, 0 skipped, 0 not reached
      Blockers:
        1 x b.c: error: frame size of <n> bytes is too large [-Wframe-larger-than=]
        1 x a.c: error: 'len' undeclared
      Not in this log:
        a.c: unused variable 'lock' [-Wunused-variable]
      New rule:
        file: a.c
        code: -Wunused-variable
        message: unused variable 'tmp'
      Saved 1 rule to .triage-ignore
      Saved 1 blocker to .triage-ignore

      """

    write_file(
      "three.log",
      """
        a.c:3:7: error: unused variable 'lock' [-Wunused-variable]
        a.c:5:7: warning: unused variable 'tmp' [-Wunused-variable]
        c.c:2:9: warning: unused variable 'n' [-Wunused-variable]
        c.c:7:9: warning: unused variable 'n' [-Wunused-variable]
        b.c:6:1: warning: frame size of 512 bytes is too large [-Wframe-larger-than=]

        """,
    )
    expect run_command("three.log --check", input: "b\n") == CommandResult {
      exit_code: 1,
      stdout: """
        Found 4 groups (5 messages). Saved rules hide 1 group (1 message).
        Saved blockers: 2 in this log, 1 not in this log.

        Summary: 4 groups = 1 hidden + 3 shown
        Shown: 2 blockers, 0 skipped, 1 not reached
        Blockers:
          1 x a.c: error: unused variable 'lock' [-Wunused-variable]
            a.c:3:7: error: unused variable 'lock' [-Wunused-variable]
          1 x b.c: warning: frame size of <n> bytes is too large [-Wframe-larger-than=]
            b.c:6:1: warning: frame size of 512 bytes is too large [-Wframe-larger-than=]
        Not reached:
          2 x c.c: warning: unused variable 'n' [-Wunused-variable]
            c.c:2:9: warning: unused variable 'n' [-Wunused-variable]
        Not in this log:
          a.c: 'len' undeclared

        """,
    }

    write_file(
      "four.log",
      """
        a.c:5:7: warning: unused variable 'tmp' [-Wunused-variable]
        vendor/z.c:8:5: warning: unused variable 'r' [-Wunused-variable]

        """,
    )
    expect run_command("--check four.log") == CommandResult {
      exit_code: 0,
      stdout: """
        Found 2 groups (2 messages). Saved rules hide 2 groups (2 messages).
        Saved blockers: 0 in this log, 3 not in this log.

        Summary: 2 groups = 2 hidden + 0 shown
        Shown: 0 blockers, 0 skipped, 0 not reached
        Not in this log:
          a.c: 'len' undeclared
          a.c: unused variable 'lock' [-Wunused-variable]
          b.c: frame size of <n> bytes is too large [-Wframe-larger-than=]

        """,
    }
  })
}

test "a blocker wins over a rule in the file, and each is warned of once" with scenarios {
  with_tool(() => {
    write_file(
      "log",
      """
        a.c:1:1: error: can't convert 'int **'
        a.c:2:1: error: can't convert 'int *'
        b.c:1:1: warning: unused variable 'x' [-Wunused-variable]

        """,
    )
    write_file(
      "ci/rules.txt",
      """
        # Fix before the release
          blocker-file:   a.c
        blocker-code:

        # seen twice
        blocker-message: can't convert 'int *'\u{20}\u{20}
        file: *
        code: *
        message: *
        blocker-file:
        blocker-code:
        blocker-message: linking failed

        blocker-file: a.c
        blocker-code:
        blocker-message: can't convert 'int *'

        """,
    )
    expect run_command("log --rules ci/rules.txt", input: "s\n") == CommandResult {
      exit_code: 0,
      stdout: """
        Found 3 groups (3 messages). Saved rules hide 2 groups (2 messages).
        Saved blockers: 1 in this log, 1 not in this log.

        Summary: 3 groups = 2 hidden + 1 shown
        Shown: 1 blocker, 0 skipped, 0 not reached
        Blockers:
          1 x a.c: error: can't convert 'int *'
        Not in this log:
          linking failed

        """,
      stderr: conflict_warning + "  1 x a.c: error: can't convert 'int *'\n  linking failed\n",
    }
  })
}

test "a warning is given if another run saves a rule that matches a blocker" with scenarios {
  with_tool(() => {
    run = start_command("log")
    press(run, "Group 1 of 3", "b\n")
    _ = answer("r a q")
    press(run, "Group 2 of 3", "q\n")
    expect run.wait_for_exit(1m) == 0
    expect run.stderr() == conflict_with_n
  })
}

test "a blocker that's saved during a run is kept, and wins over that run's rule" with scenarios {
  with_tool(() => {
    run = start_command("log")
    press(run, "Group 1 of 3", "r\n")
    _ = answer("b q")
    press(run, "would hide 1 group", "a\n")
    press(run, "Group 2 of 3", "q\n")
    expect run.wait_for_exit(1m) == 0 and run.stderr() == conflict_with_n
    expect read_file(".triage-ignore") == "{blocker_n}\n{any_undeclared}"

    later = run_command("log")
    expect later.stdout.contains("0 hidden + 3 shown\nShown: 1 blocker,")
    expect later.stderr == conflict_with_n
  })
}

test "a rule that matches a blocker is still warned of if the file is spoiled during the run"
    with scenarios {
  with_tool(() => {
    write_file(".triage-ignore", any_undeclared + blocker_n + any_undeclared)
    run = start_command("log")
    press(run, "Group 2 of 3", "s\n")
    write_file(".triage-ignore", "<<<<<<< HEAD")
    press(run, "Group 3 of 3", "q\n")
    expect run.wait_for_exit(1m) == 0
    expect run.stderr()
      == "triage: warning: .triage-ignore: line 1: expected \"file:\"\n{conflict_with_n}"
  })
}

test "a rule that matches a blocker is still warned of if the save fails" with scenarios {
  with_tool(() => {
    write_file(".triage-ignore", any_undeclared + blocker_n)
    scenarios.main_host().edit_disk(disk => { disk.free_bytes = 0 })
    result = run_command("log", input: "b\n")
    expect result.exit_code == 3 and result.stderr.starts_with(conflict_with_n)
    expect read_file(".triage-ignore") == any_undeclared + blocker_n
  })
}

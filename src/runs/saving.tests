// What's added to the rules file, even if the disk fails or another run saves too.
import server/scenarios {
  CommandResult, becomes_true, check_all_or_nothing, check_concurrent, read_file, run_command,
  start_command, write_file,
}
import /src/main {
  answer, any_undeclared, any_unused, blocker_n, blocker_x, plan_edits, press, unused_y, with_tool,
}
import ./screens { in_short }

test "a rule is added after what the file has, however the run ends" with scenarios {
  before = "# Ask Ann first.\r\n{unused_y}"
  with_tool(() => {
    write_file("mine", before)
    expect run_command("log --rules mine", input: each("r\na\nq\n", "r\na\n")).exit_code == 0
    expect read_file("mine") == "{before}\n\n{any_undeclared}"
    expect read_file(".triage-ignore") is none
  })
}

test "blockers are saved after the run's rules, in the order marked, and only once" with scenarios {
  with_tool(() => {
    write_file(".triage-ignore", "# ours")
    plan_edits([unused_y])
    expect answer("b b r a")
      .ends_with("\nSaved 1 rule to .triage-ignore\nSaved 2 blockers to .triage-ignore\n")
    saved = "# ours\n\n{unused_y}\n\n{blocker_n}\n{blocker_x}"
    expect read_file(".triage-ignore") == saved
    expect answer("b b").ends_with("unused variable 'x' [-Wunused]\n")
    expect read_file(".triage-ignore") == saved
  })
}

test "rules that can't be saved are still printed" with scenarios {
  with_tool(() => {
    result = run_command("log --rules missing/mine", input: "r\na\n")
    expect result.exit_code == 3 and result.stderr.contains("may not have been saved")
    expect result.stdout.ends_with("New rule:\n  file: a.c\n  code:\n  message: '*' undeclared\n")
  })
}

test "blockers that can't be saved give 3, and aren't said to be saved" with scenarios {
  with_tool(() => {
    result = run_command("log --rules missing/mine", input: "b\n")
    expect result.exit_code == 3 and result.stderr.contains("blockers may not have been saved")
    expect result.stdout.ends_with("Blockers:\n  1 x a.c: error: 'n' undeclared\n")
  })
}

test "rules are still saved, with a warning, if the file is spoiled during the run" with scenarios {
  with_tool(() => {
    run = start_command("log")
    press(run, "Group 1 of 3", "r\n")
    press(run, "would hide 1 group", "a\n")
    write_file(".triage-ignore", "file: half.c")
    press(run, "Group 2 of 3", "q\n")
    expect run.wait_for_exit(1m) == 0
    expect run.stderr() == "triage: warning: .triage-ignore: line 3: expected \"code:\"\n"
    expect read_file(".triage-ignore") == "file: half.c\n\n{any_undeclared}"
  })
}

test "whatever fails, the file keeps its old rules, with or without the whole new one"
    with scenarios {
  with_tool(() => {
    write_file(".triage-ignore", unused_y)

    // A second run may find the rules that an interrupted one hadn't synced. It then has nothing to
    // ask or save, and doesn't say that it saved anything.
    check_all_or_nothing("EDITOR= log", input: "r\na\n", second_run_lasts: false)
  })
}

test "whatever fails, the file keeps what it had, with or without the whole new blocker"
    with scenarios {
  with_tool(() => {
    // This leaves one decision, since a run whose input fails between two rightly saves the first.
    write_file(".triage-ignore", "{blocker_x}{unused_y}")
    check_all_or_nothing("log", input: "b\n", second_run_lasts: false)
  })
}

test "two walkthroughs at once keep each other's rules" with scenarios {
  with_tool(() => {
    first = start_command("log")
    second = start_command("log")
    first.type_text("r\na\n")
    second.type_text("s\nr\n")
    expect becomes_true(1s, () => [first, second].all(run => run.stdout().contains("would hide")))
    first.type_text("q\n")
    second.type_text("a\n")
    expect first.wait_for_exit(1m) == 0 and second.wait_for_exit(1m) == 0
    expect read_file(".triage-ignore") is some(saved)
      and saved.contains(any_undeclared)
      and saved.contains(any_unused)
  })
}

test "two runs that save at the same moment keep each other's blockers and rules" with scenarios {
  with_tool(() => {
    write_file("other", "b.c:1: error: one\nb.c:2: error: two\n")
    check_concurrent("log", "EDITOR= other", first_input: "b\n", second_input: "b\nr\na\n")
  })
}

test "only a rule's empty file or message has a space after it, and all read back" with scenarios {
  with_tool(() => {
    write_file(
      "log",
      """
        error: linking failed
        error: no input files
        e.c:1:21: warning:

        """,
    )
    expect in_short(answer("r a b r a", "EDITOR= log")) == """
      Found 3 groups (3 messages).
      Group 1 of 3: 1 error | (none) | (none) | linking failed
        error: linking failed
      Set VISUAL or EDITOR to edit rules. This is the suggested one.

      The rule
        file:\u{20}
        code:
        message: linking failed
      would hide 1 group (1 message):
        1 x error: linking failed
      And this rule? [a]ccept, [r]evise, [d]iscard
      Group 2 of 3: 1 error | (none) | (none) | no input files
        error: no input files
      Group 3 of 3: 1 warning | e.c | (none) |\u{20}
        e.c:1:21: warning:
      Set VISUAL or EDITOR to edit rules. This is the suggested one.

      The rule
        file: e.c
        code:
        message:\u{20}
      would hide 1 group (1 message):
        1 x e.c: warning:\u{20}
      And this rule? [a]ccept, [r]evise, [d]iscard

      Summary: 3 groups = 2 hidden + 1 shown
      Shown: 1 blocker, 0 skipped, 0 not reached
      Blockers:
        1 x error: no input files
      New rule:
        file:\u{20}
        code:
        message: linking failed
      New rule:
        file: e.c
        code:
        message:\u{20}
      Saved 2 rules to .triage-ignore
      Saved 1 blocker to .triage-ignore

      """
    expect read_file(".triage-ignore") == """
      file:\u{20}
      code:
      message: linking failed

      file: e.c
      code:
      message:\u{20}

      blocker-file:
      blocker-code:
      blocker-message: no input files

      """

    write_file("log", "e.c:1:21: warning:\nerror: linking failed\n")
    expect run_command("log --check") == CommandResult {
      exit_code: 0,
      stdout: """
        Found 2 groups (2 messages). Saved rules hide 2 groups (2 messages).
        Saved blockers: 0 in this log, 1 not in this log.

        Summary: 2 groups = 2 hidden + 0 shown
        Shown: 0 blockers, 0 skipped, 0 not reached
        Not in this log:
          no input files

        """,
    }
  })
}

test "a failed save still prints the whole summary, with no line that says Saved" with scenarios {
  with_tool(() => {
    write_file(
      "log",
      """
        a.c:1:5: error: 'n' undeclared
        a.c:3:9: warning: unused variable 'x' [-Wunused]

        """,
    )
    result = run_command("EDITOR= log --rules missing/mine", input: "b\nr\na\n")
    expect result.exit_code == 3
    expect result.stderr.contains("the new rules and blockers may not have been saved")
    expect in_short(result.stdout) == """
      Found 2 groups (2 messages).
      Group 1 of 2: 1 error | a.c | (none) | 'n' undeclared
        a.c:1:5: error: 'n' undeclared
      Group 2 of 2: 1 warning | a.c | -Wunused | unused variable 'x'
        a.c:3:9: warning: unused variable 'x' [-Wunused]
      Set VISUAL or EDITOR to edit rules. This is the suggested one.

      The rule
        file: a.c
        code: -Wunused
        message: unused variable '*'
      would hide 1 group (1 message):
        1 x a.c: warning: unused variable 'x' [-Wunused]
      And this rule? [a]ccept, [r]evise, [d]iscard

      Summary: 2 groups = 1 hidden + 1 shown
      Shown: 1 blocker, 0 skipped, 0 not reached
      Blockers:
        1 x a.c: error: 'n' undeclared
      New rule:
        file: a.c
        code: -Wunused
        message: unused variable '*'

      """
  })
}

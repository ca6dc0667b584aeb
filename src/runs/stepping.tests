// Stepping through a log's groups, and what happens before the first.
import server/scenarios { CommandResult, read_file, run_command, write_file }
import /src/main { answer, log, no_messages_warning, with_tool }
import ./screens { in_short }

test "steps through the groups, and prints a summary" with scenarios {
  with_tool(() => {
    expect answer("b SKIP q") == """
      Found 3 groups (4 messages).

      Group 1 of 3: 1 error
        file:    a.c
        code:    (none)
        message: 'n' undeclared
        first:   a.c:1:5: error: ‘n’ undeclared
      What now? [s]kip, [b]locker, [e]verywhere, [r]ule, [q]uit

      Group 2 of 3: 2 warnings
        file:    a.c
        code:    -Wunused
        message: unused variable 'x'
        first:   a.c:3:9: warning: unused variable ‘x’ [-Wunused]
      What now? [s]kip, [b]locker, [e]verywhere, [r]ule, [q]uit

      Group 3 of 3: 1 warning
        file:    a.c
        code:    -Wunused
        message: unused variable 'y'
        first:   a.c:9:9: warning: unused variable ‘y’ [-Wunused]
      What now? [s]kip, [b]locker, [e]verywhere, [r]ule, [q]uit

      Summary: 3 groups = 0 hidden + 3 shown
      Shown: 1 blocker, 1 skipped, 1 not reached
      Blockers:
        1 x a.c: error: 'n' undeclared
      Saved 1 blocker to .triage-ignore

      """
  })
}

test "an unknown or blank answer is asked for again, and the end of input quits" with scenarios {
  with_tool(() => {
    printed = answer("skipper  s")
    expect printed.count("  skip: leave it shown\n") == 2
    expect printed.count("  everywhere: mark it as a blocker in every file\n") == 2
    expect printed.contains("0 blockers, 1 skipped, 2 not reached")
  })
}

test "a log with no messages gets a warning, under the name that it was given by" with scenarios {
  pretty_tsc = """
    src/a.ts:3:7 - error TS2322: Type 'string' is not assignable to type 'number'.

    Found 1 error in src/a.ts:3

    """
  name = each("build.log", "./my build.log")
  with_tool(() => {
    write_file(name.trim_prefix("./"), each("", pretty_tsc))
    expect run_command("'{name}'") == CommandResult {
      exit_code: 0,
      stdout: """
        Found 0 groups (0 messages).

        Summary: 0 groups = 0 hidden + 0 shown
        Shown: 0 blockers, 0 skipped, 0 not reached

        """,
      stderr: no_messages_warning(name),
    }
  })
}

test "a log with no messages gets its warning even if the rules can't be read" with scenarios {
  with_tool(() => {
    write_file("empty", "")
    expect run_command("empty --rules log") == CommandResult {
      exit_code: 2,
      stderr: no_messages_warning("empty") + "triage: log: line 1: expected \"file:\"\n",
    }
  })
}

test "a missing log is reported" with scenarios {
  with_tool(() => {
    expect run_command("x")
      == CommandResult { exit_code: 2, stderr: "triage: \"x\": no such file or folder\n" }
  })
}

test "a rules file that can't be read stops the run before it starts" with scenarios {
  with_tool(() => {
    expect run_command("log --rules log", input: "r\na\n")
      == CommandResult { exit_code: 2, stderr: "triage: log: line 1: expected \"file:\"\n" }
    expect read_file("log") == log
  })
}

test "an answer is the start of its word, in any case, and other text gets the help"
    with scenarios {
  with_tool(() => {
    write_file(
      "log",
      """
        a.c:1:5: error: 'n' undeclared
        a.c:3:9: warning: unused variable 'x' [-Wunused]

        """,
    )
    result = run_command("EDITOR= log", input: "skipper\n\n SKIP \nru\ns\nRev\nd\nr\n")
    expect result.exit_code == 0 and result.stderr == ""
    expect in_short(result.stdout) == """
      Found 2 groups (2 messages).
      Group 1 of 2: 1 error | a.c | (none) | 'n' undeclared
        a.c:1:5: error: 'n' undeclared
        skip: leave it shown
        blocker: keep rules from hiding it
        everywhere: mark it as a blocker in every file
        rule: write an ignore rule in your editor
        quit: stop here
      What now? [s]kip, [b]locker, [e]verywhere, [r]ule, [q]uit
        skip: leave it shown
        blocker: keep rules from hiding it
        everywhere: mark it as a blocker in every file
        rule: write an ignore rule in your editor
        quit: stop here
      What now? [s]kip, [b]locker, [e]verywhere, [r]ule, [q]uit
      Group 2 of 2: 1 warning | a.c | -Wunused | unused variable 'x'
        a.c:3:9: warning: unused variable 'x' [-Wunused]
      Set VISUAL or EDITOR to edit rules. This is the suggested one.

      The rule
        file: a.c
        code: -Wunused
        message: unused variable '*'
      would hide 1 group (1 message):
        1 x a.c: warning: unused variable 'x' [-Wunused]
      And this rule? [a]ccept, [r]evise, [d]iscard
        accept: hide these groups, and save the rule at the end
        revise: open the rule in your editor again
        discard: go back to the group
      And this rule? [a]ccept, [r]evise, [d]iscard
      Set VISUAL or EDITOR to edit rules. This is the suggested one.

      The rule
        file: a.c
        code: -Wunused
        message: unused variable '*'
      would hide 1 group (1 message):
        1 x a.c: warning: unused variable 'x' [-Wunused]
      And this rule? [a]ccept, [r]evise, [d]iscard
      Group 2 of 2: 1 warning | a.c | -Wunused | unused variable 'x'
        a.c:3:9: warning: unused variable 'x' [-Wunused]
      Set VISUAL or EDITOR to edit rules. This is the suggested one.

      The rule
        file: a.c
        code: -Wunused
        message: unused variable '*'
      would hide 1 group (1 message):
        1 x a.c: warning: unused variable 'x' [-Wunused]
      And this rule? [a]ccept, [r]evise, [d]iscard

      Summary: 2 groups = 0 hidden + 2 shown
      Shown: 0 blockers, 1 skipped, 1 not reached

      """
  })
}

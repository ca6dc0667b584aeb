// These tests run the real main on a simulated machine.
import server/scenarios { CommandResult, run_command, write_file }

const log = """
  gcc -c a.c
  a.c:3:9: warning: unused variable ‘x’ [-Wunused]
  a.c:1:5: error: ‘n’ undeclared
  a.c:8:9: warning: unused variable ‘x’ [-Wunused]
  a.c:9:9: warning: unused variable ‘y’ [-Wunused]
  """

fn with_tool(scene: fn()) {
  scenarios.run(main, autostart: false, files: [("log", log)], scene)
}

// Runs a walkthrough that has to succeed, and returns what it printed. Each word is an answer.
fn answer(words: Str) -> Text {
  result = run_command("log", input: words.replace(" ", "\n"))
  expect result.exit_code == 0 and result.stderr == ""
  result.stdout
}

test "steps through the groups, and prints a summary" with scenarios {
  with_tool(() => {
    expect answer("b SKIP q") == """
      Found 3 groups (4 messages).

      Group 1 of 3: 1 error
        file:    a.c
        code:    (none)
        message: 'n' undeclared
        first:   a.c:1:5: error: ‘n’ undeclared
      What now? [s]kip, [b]locker, [q]uit

      Group 2 of 3: 2 warnings
        file:    a.c
        code:    -Wunused
        message: unused variable 'x'
        first:   a.c:3:9: warning: unused variable ‘x’ [-Wunused]
      What now? [s]kip, [b]locker, [q]uit

      Group 3 of 3: 1 warning
        file:    a.c
        code:    -Wunused
        message: unused variable 'y'
        first:   a.c:9:9: warning: unused variable ‘y’ [-Wunused]
      What now? [s]kip, [b]locker, [q]uit

      Summary: 3 groups = 0 hidden + 3 shown
      Shown: 1 blocker, 1 skipped, 1 not reached
      Blockers:
        1 x a.c: error: 'n' undeclared

      """
  })
}

test "an unknown or blank answer is asked for again, and the end of input quits" with scenarios {
  with_tool(() => {
    printed = answer("skipper  s")
    expect printed.count("  skip: leave it shown\n") == 2
    expect printed.contains("0 blockers, 1 skipped, 2 not reached")
  })
}

test "a log needn't be UTF-8, or have any messages" with scenarios {
  with_tool(() => {
    write_file("log", concat(["\u{feff}a.c:1: error: caf", [0xe9]]))
    expect answer("b").contains("  1 x a.c: error: caf\u{fffd}\n")
    write_file("log", "")
    expect answer("").contains("Summary: 0 groups = 0 hidden + 0 shown")
  })
}

test "a missing log is reported" with scenarios {
  with_tool(() => {
    expect run_command("x")
      == CommandResult { exit_code: 2, stderr: "triage: \"x\": no such file or folder\n" }
  })
}

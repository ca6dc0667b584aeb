// Runs with --check.
import server/scenarios { CommandResult, read_file, run_command, start_command, write_file }
import /src/main { blocker_n, conflict_with_n, everything, no_messages_warning, with_tool }

test "a check lists the groups that aren't reached, and fails" with scenarios {
  with_tool(() => {
    write_file(
      "log",
      """
        a.c:3:7: warning: unused variable 'lock' [-Wunused-variable]
        collect2: error: ld returned 1 exit status

        """,
    )
    expect run_command("log --check", input: each("", "b\nr\na\n")) == CommandResult {
      exit_code: 1,
      stdout: """
        Found 2 groups (2 messages).

        Summary: 2 groups = 0 hidden + 2 shown
        Shown: 0 blockers, 0 skipped, 2 not reached
        Not reached:
          1 x collect2: error: ld returned <n> exit status
            collect2: error: ld returned 1 exit status
          1 x a.c: warning: unused variable 'lock' [-Wunused-variable]
            a.c:3:7: warning: unused variable 'lock' [-Wunused-variable]

        """,
    }

    expect read_file(".triage-ignore") is none
  })
}

test "a check doesn't wait for input, even on a terminal" with scenarios {
  with_tool(() => {
    expect start_command("log --check", has_terminal: each(false, true)).wait_for_exit(1m) == 1
  })
}

test "a check fails for a blocker, even if a rule matches every group" with scenarios {
  with_tool(() => {
    write_file("mine", "{everything}\n{blocker_n}")
    result = run_command("--check log --rules mine")
    expect result.exit_code == 1 and result.stderr == conflict_with_n
  })
}

test "a check of a log with no messages passes, with the warning" with scenarios {
  with_tool(() => {
    write_file("empty.log", "")
    write_file(
      ".triage-ignore",
      "blocker-file: a.c\nblocker-code: -Wunused-variable\nblocker-message: unused variable 'lock'\n",
    )
    expect run_command("empty.log --check") == CommandResult {
      exit_code: 0,
      stdout: """
        Found 0 groups (0 messages).
        Saved blockers: 0 in this log, 1 not in this log.

        Summary: 0 groups = 0 hidden + 0 shown
        Shown: 0 blockers, 0 skipped, 0 not reached
        Not in this log:
          a.c: unused variable 'lock' [-Wunused-variable]

        """,
      stderr: no_messages_warning("empty.log"),
    }
  })
}

test "a check gives 2 if an input can't be read" with scenarios {
  (command, stderr) = each(
    ("log --check", "triage: .triage-ignore: line 2: expected \"blocker-code:\"\n"),
    ("x --check", "triage: \"x\": no such file or folder\n"),
  )
  with_tool(() => {
    write_file(
      ".triage-ignore",
      "blocker-file: a.c\ncode: -Wunused-variable\nblocker-message: unused variable 'lock'\n",
    )
    expect run_command(command) == CommandResult { exit_code: 2, stderr }
  })
}

test "a check matches rules against tidied paths and normalized messages" with scenarios {
  with_tool(() => {
    write_file(
      "log",
      """
        C:\\p\\src\\..\\x.h(3,9): warning C4101: 'v' is unused
        C:\\p/./x.h(3,9): warning C4101: 'v' is unused
        src//../é.c:1:1: error: can't take 'int *'
        é.c:2:1: error: can't take 'int x'
        ab.c:1:1: error: can't take 'int *'
        a.c:1:1: error: u8 at 0x7fFe shadows 3 [-Werror,-Wshadow]
        a.c:5:1: warning: u8 at 0x10 shadows 12 [-Wshadow]

        """,
    )
    write_file(
      ".triage-ignore",
      """
        \u{feff}# Ours\r
        file: C:\\\\p\\\\*\r
        code: C41??\r
        message: *\r
        \r
        file: ?.c\r
        code:\r
        message: can't take 'int \\*'\r

        """,
    )
    expect run_command("log --check") == CommandResult {
      exit_code: 1,
      stdout: """
        Found 5 groups (7 messages). Saved rules hide 2 groups (3 messages).

        Summary: 5 groups = 2 hidden + 3 shown
        Shown: 0 blockers, 0 skipped, 3 not reached
        Not reached:
          1 x é.c: error: can't take 'int x'
            é.c:2:1: error: can't take 'int x'
          1 x ab.c: error: can't take 'int *'
            ab.c:1:1: error: can't take 'int *'
          2 x a.c: error: u8 at <n> shadows <n> [-Wshadow]
            a.c:1:1: error: u8 at 0x7fFe shadows 3 [-Werror,-Wshadow]

        """,
    }
  })
}

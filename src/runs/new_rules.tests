// Writing a rule in the editor, and what it then hides.
import server/scenarios { read_file, run_command, write_file }
import /src/main {
  answer, any_undeclared, any_unused, blocker_n, everything, plan_edits, unused_y, with_tool,
}

test "the editor opens with a suggestion, and what it would hide is shown" with scenarios {
  with_tool(() => {
    printed = answer("s r a")
    expect read_file("opened") is some(draft) and draft.starts_with(any_unused)
    expect printed.ends_with("""
      The rule
        file: a.c
        code: -Wunused
        message: unused variable '*'
      would hide 2 groups (3 messages):
        2 x a.c: warning: unused variable 'x' [-Wunused]
        1 x a.c: warning: unused variable 'y' [-Wunused]
      And this rule? [a]ccept, [r]evise, [d]iscard

      Summary: 3 groups = 2 hidden + 1 shown
      Shown: 0 blockers, 1 skipped, 0 not reached
      New rule:
        file: a.c
        code: -Wunused
        message: unused variable '*'
      Saved 1 rule to .triage-ignore

      """)
  })
}

test "a bad rule is refused, and can't be accepted" with scenarios {
  (text, reason) = each(
    (everything, "it would hide these blockers:\n  1 x a.c: error: 'n' undeclared"),
    (unused_y, "it doesn't match the group on screen."),
    ("file: *\nmessage: *", "line 2: expected \"code:\""),
    (blocker_n, "line 1: expected \"file:\""),
    (any_unused + blocker_n, "line 4: expected \"file:\""),
    ("# nothing", "expected one rule, but found 0."),
    ("{everything}\n{everything}", "expected one rule, but found 2."),
  )
  with_tool(() => {
    plan_edits([text])
    printed = answer("b r accept d s s")
    expect printed.contains("Refused: {reason}\nAnd this rule? [r]evise, [d]iscard\n")
    expect printed.contains("0 hidden + 3 shown\nShown: 1 blocker, 2 skipped, 0 not reached")
    expect read_file(".triage-ignore") == blocker_n
  })
}

test "a rule that matches saved blockers is refused, and the absent ones are listed last"
    with scenarios {
  saved = """
    blocker-file: b.c
    blocker-code: -Wunused
    blocker-message: unused variable 'n'
    blocker-file: b.c
    blocker-code:
    blocker-message: another
    blocker-file: a.c
    blocker-code: -Wunused
    blocker-message: unused variable 'y'
    """
  here = "  1 x a.c: warning: unused variable 'y' [-Wunused]\n"
  absent = "  b.c: unused variable 'n' [-Wunused]\n"
  (pattern, listed) = each(("*", here + absent), ("*'y'", here), ("*'n'", absent))
  with_tool(() => {
    write_file(".triage-ignore", saved)
    plan_edits(["file: *\ncode: -W*\nmessage: {pattern}"])
    expect answer("s r accept d q")
      .contains("Refused: it would hide these blockers:\n{listed}And this rule? [r]evise, [d]")
    expect read_file(".triage-ignore") == saved
  })
}

test "revising reopens the developer's own text" with scenarios {
  with_tool(() => {
    plan_edits([everything, "file: *\ncode: -W*\nmessage: *'x'"])
    expect answer("b r r a s").contains("1 hidden + 2 shown\nShown: 1 blocker, 1 skipped")
    expect read_file("opened") == everything
  })
}

test "a rule that's discarded, or never answered for, hides nothing" with scenarios {
  with_tool(() => {
    expect answer(each("r d q", "r")).contains("0 hidden + 3 shown")
  })
}

test "if the editor fails, the draft's place is told and the group is asked again" with scenarios {
  with_tool(() => {
    plan_edits(["crash"])
    printed = answer("r b q")
    expect printed.contains("The editor exited with code 1. Your draft is in ")
    expect printed.contains("Blockers:\n  1 x a.c: error: 'n' undeclared")
  })
}

test "with no editor, the suggestion can still be accepted" with scenarios {
  with_tool(() => {
    printed = run_command("EDITOR= log", input: "r\na\nq\n").stdout
    expect printed.contains("Set VISUAL or EDITOR") and printed.contains("1 hidden + 2 shown")
  })
}

test "saved rules hide their groups in the next run" with scenarios {
  with_tool(() => {
    _ = answer("r a r a")
    expect read_file(".triage-ignore") == "{any_undeclared}\n{any_unused}"
    expect answer("b") == """
      Found 3 groups (4 messages). Saved rules hide 3 groups (4 messages).

      Summary: 3 groups = 3 hidden + 0 shown
      Shown: 0 blockers, 0 skipped, 0 not reached

      """
  })
}

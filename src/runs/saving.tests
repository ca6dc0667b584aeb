// What's added to the rules file, even if the disk fails or another run saves too.
import server/scenarios {
  becomes_true, check_all_or_nothing, check_concurrent, read_file, run_command, start_command,
  write_file,
}
import /src/main {
  answer, any_undeclared, any_unused, blocker_n, blocker_x, plan_edits, press, unused_y, with_tool,
}

test "a rule is added after what the file has, however the run ends" with scenarios {
  before = "# Ask Ann first.\r\n{unused_y}"
  with_tool(() => {
    write_file("mine", before)
    expect run_command("log --rules mine", input: each("r\na\nq\n", "r\na\n")).exit_code == 0
    expect read_file("mine") == "{before}\n\n{any_undeclared}"
    expect read_file(".triage-ignore") is none
  })
}

test "blockers are saved after the run's rules, in the order marked, and only once" with scenarios {
  with_tool(() => {
    write_file(".triage-ignore", "# ours")
    plan_edits([unused_y])
    expect answer("b b r a")
      .ends_with("\nSaved 1 rule to .triage-ignore\nSaved 2 blockers to .triage-ignore\n")
    saved = "# ours\n\n{unused_y}\n\n{blocker_n}\n{blocker_x}"
    expect read_file(".triage-ignore") == saved
    expect answer("b b").ends_with("unused variable 'x' [-Wunused]\n")
    expect read_file(".triage-ignore") == saved
  })
}

test "rules that can't be saved are still printed" with scenarios {
  with_tool(() => {
    result = run_command("log --rules missing/mine", input: "r\na\n")
    expect result.exit_code == 3 and result.stderr.contains("may not have been saved")
    expect result.stdout.ends_with("New rule:\n  file: a.c\n  code:\n  message: '*' undeclared\n")
  })
}

test "blockers that can't be saved give 3, and aren't said to be saved" with scenarios {
  with_tool(() => {
    result = run_command("log --rules missing/mine", input: "b\n")
    expect result.exit_code == 3 and result.stderr.contains("blockers may not have been saved")
    expect result.stdout.ends_with("Blockers:\n  1 x a.c: error: 'n' undeclared\n")
  })
}

test "rules are still saved, with a warning, if the file is spoiled during the run" with scenarios {
  with_tool(() => {
    run = start_command("log")
    press(run, "Group 1 of 3", "r\n")
    press(run, "would hide 1 group", "a\n")
    write_file(".triage-ignore", "file: half.c")
    press(run, "Group 2 of 3", "q\n")
    expect run.wait_for_exit(1m) == 0
    expect run.stderr() == "triage: warning: .triage-ignore: line 3: expected \"code:\"\n"
    expect read_file(".triage-ignore") == "file: half.c\n\n{any_undeclared}"
  })
}

test "whatever fails, the file keeps its old rules, with or without the whole new one"
    with scenarios {
  with_tool(() => {
    write_file(".triage-ignore", unused_y)

    // A second run may find the rules that an interrupted one hadn't synced. It then has nothing to
    // ask or save, and doesn't say that it saved anything.
    check_all_or_nothing("EDITOR= log", input: "r\na\n", second_run_lasts: false)
  })
}

test "whatever fails, the file keeps what it had, with or without the whole new blocker"
    with scenarios {
  with_tool(() => {
    // This leaves one decision, since a run whose input fails between two rightly saves the first.
    write_file(".triage-ignore", "{blocker_x}{unused_y}")
    check_all_or_nothing("log", input: "b\n", second_run_lasts: false)
  })
}

test "two walkthroughs at once keep each other's rules" with scenarios {
  with_tool(() => {
    first = start_command("log")
    second = start_command("log")
    first.type_text("r\na\n")
    second.type_text("s\nr\n")
    expect becomes_true(1s, () => [first, second].all(run => run.stdout().contains("would hide")))
    first.type_text("q\n")
    second.type_text("a\n")
    expect first.wait_for_exit(1m) == 0 and second.wait_for_exit(1m) == 0
    expect read_file(".triage-ignore") is some(saved)
      and saved.contains(any_undeclared)
      and saved.contains(any_unused)
  })
}

test "two runs that save at the same moment keep each other's blockers and rules" with scenarios {
  with_tool(() => {
    write_file("other", "b.c:1: error: one\nb.c:2: error: two\n")
    check_concurrent("log", "EDITOR= other", first_input: "b\n", second_input: "b\nr\na\n")
  })
}

// A run that's cut short still saves its rules and blockers.
import unix
import server/scenarios { becomes_true, read_file, start_command }
import /src/main { any_undeclared, blocker_n, plan_edits, press, with_tool }

test "quitting, Esc, Ctrl-C and Ctrl-D all keep the accepted rules" with scenarios {
  with_tool(() => {
    run = start_command("log", has_terminal: true)
    press(run, "Group 1 of 3", "r\r")
    press(run, "would hide 1 group", "a\r")
    press(run, "Group 2 of 3", "r\r")
    press(run, "would hide 2 groups", each("d\r", "\u{1b}"))
    press(run, "discard: go back", each("q\r", "\u{1b}", "\u{3}", "\u{4}"))
    expect run.wait_for_exit(1m) == 0
    expect read_file(".triage-ignore") == any_undeclared
  })
}

test "a signal keeps the accepted rules" with scenarios {
  (signal, exit_code) =
    each((unix.SignalKind.int, 130), (:term, 143), (:hup, 129), (:quit, 131), (:xcpu, 152))
  has_terminal = each(false, true)
  enter = if has_terminal { "\r" } else { "\n" }
  with_tool(() => {
    run = start_command("log", has_terminal: has_terminal)
    press(run, "Group 1 of 3", "r{enter}")
    press(run, "would hide 1 group", "a{enter}")
    press(run, "Group 2 of 3", "")
    run.signal(signal)
    expect run.wait_for_exit(1m) == exit_code
    expect read_file(".triage-ignore") == any_undeclared
  })
}

test "a signal while the editor is open keeps the rules, and tells where the draft is"
    with scenarios {
  with_tool(() => {
    run = start_command("log")
    press(run, "Group 1 of 3", "r\n")
    press(run, "would hide 1 group", "a\n")
    plan_edits(["wait"])
    press(run, "Group 2 of 3", "r\n")
    expect becomes_true(1s, () => read_file("edits") == "")
    run.signal(:term)
    expect run.wait_for_exit(1m) == 143
    expect run.stdout().contains("The editor was stopped. Your draft is in ")
    expect read_file(".triage-ignore") == any_undeclared
  })
}

test "closing the output in mid-run keeps the accepted rules" with scenarios {
  with_tool(() => {
    run = start_command("log")
    press(run, "Group 1 of 3", "r\n")
    press(run, "would hide 1 group", "a\n")
    press(run, "Group 2 of 3", "")
    run.close_output()

    // What can't be printed next is a group, a preview, the help for an answer, or the summary.
    run.type_text(each("s\n", "r\n", "what\n", "q\n"))
    expect run.wait_for_exit(1m) == 141 and run.stderr() == ""
    expect read_file(".triage-ignore") == any_undeclared
  })
}

test "a signal or a closed output keeps the marked blockers" with scenarios {
  (signal, exit_code) = each((some(unix.SignalKind.int), 130), (some(:hup), 129), (none, 141))
  with_tool(() => {
    run = start_command("log")
    press(run, "Group 1 of 3", "b\n")
    press(run, "Group 2 of 3", "")
    if signal is some(kind) {
      run.signal(kind)
    } else {
      run.close_output()
      run.type_text("s\n")
    }

    expect run.wait_for_exit(1m) == exit_code
    expect read_file(".triage-ignore") == blocker_n
  })
}

test "a failed save gives 3 even if the output was closed" with scenarios {
  with_tool(() => {
    run = start_command("log --rules missing/mine")
    press(run, "Group 1 of 3", "r\n")
    press(run, "would hide 1 group", "a\n")
    press(run, "Group 2 of 3", "")
    run.close_output()
    run.type_text(each("s\n", "q\n"))
    expect run.wait_for_exit(1m) == 3 and run.stderr().contains("may not have been saved")
  })
}

// The menus on a terminal, and that they pick what a pipe does.
import server/scenarios { read_file, run_command, start_command }
import /src/main { answer, any_unused, blocker_n, empty_rules_file, press, with_tool }

test "on a terminal, a choice is made by its first letter or by the arrow keys" with scenarios {
  (blocker, skip, rule, accept) =
    each(("b\r", "s\r", "r\r", "a\r"), ("\u{1b}[B\r", "\r", "\u{1b}[B\u{1b}[B\u{1b}[B\r", "\r"))
  with_tool(() => {
    run = start_command("log", has_terminal: true)
    press(run, "Group 1 of 3", blocker)
    press(run, "Group 2 of 3", skip)
    press(run, "Group 3 of 3", rule)
    press(run, "would hide 2 groups", accept)
    expect run.wait_for_exit(1m) == 0
    expect run.terminal_output().contains("Shown: 1 blocker, 0 skipped, 0 not reached")
    expect read_file(".triage-ignore") == "{any_unused}\n{blocker_n}"
  })
}

test "on a terminal, a letter that's no answer marks no blocker" with scenarios {
  with_tool(() => {
    run = start_command("log", has_terminal: true)
    press(run, "Group 1 of 3", each("d\r", "m\r"))
    press(run, "Group 1 of 3", "q\r")
    expect run.wait_for_exit(1m) == 0
    expect read_file(".triage-ignore") is none
    expect run.terminal_output().contains("Shown: 0 blockers, 0 skipped, 3 not reached")
  })
}

test "on a terminal, a letter that's no answer accepts no rule" with scenarios {
  with_tool(() => {
    run = start_command("log", has_terminal: true)
    press(run, "Group 1 of 3", "r\r")
    press(run, "would hide 1 group", "s\r")
    press(run, "would hide 1 group", "\u{3}")
    expect run.wait_for_exit(1m) == 0
    expect read_file(".triage-ignore") is none
  })
}

test "on a terminal, refused text picks nothing until another key clears it" with scenarios {
  (up, down, backspace) = ("\u{1b}[A", "\u{1b}[B", "\u{7f}")
  (keys, picked) = each(
    ("d\r\r\r", ""),
    ("d{down}\r", ""),
    ("d\rb\r", "blocker"),
    ("d\r{backspace}\r", "skip"),
    ("d\r{down}\r", "blocker"),
    ("d{backspace}b\r", "blocker"),
    ("{down}d\r", ""),
    ("{down}s\r", "skip"),
    ("s{down}\r", "skip"),
    ("\u{1b}[200~d\n\u{1b}[201~\r", ""),
    ("{up}{up}{up}{up}\r", "blocker"),
    ("{down.repeat(5)}\r", "skip"),
    ("\u{e}\u{e}\u{10}\r", "blocker"),
  )
  with_tool(() => {
    run = start_command("log", has_terminal: true)
    press(run, "Group 1 of 3", keys)
    press(run, "Group 1 of 3", "\u{1b}")
    expect run.wait_for_exit(1m) == 0
    blockers = Int(picked == "blocker").with_noun("blocker", "blockers")
    expect run.terminal_output().contains("Shown: {blockers}, {Int(picked == "skip")} skipped")
  })
}

test "on a terminal, answers can be typed ahead, but an early Enter picks nothing" with scenarios {
  (keys, counts) = each(
    ("d\rb\rs\r", "1 blocker, 1 skipped"),
    ("b\ns\n", "1 blocker, 1 skipped"),
    ("b\r\r", "1 blocker, 0 skipped"),
  )
  with_tool(() => {
    run = start_command("log", has_terminal: true)
    press(run, "Group 1 of 3", keys)
    expect run.wait_for_exit(1s) is none
    run.type_text("q\r")
    expect run.wait_for_exit(1m) == 0
    expect run.terminal_output().contains("Shown: {counts}")
  })
}

test "if the output is piped, as to tee, the questions go with it and not to a menu"
    with scenarios {
  with_tool(() => {
    run = start_command("log", has_piped_output: true, has_terminal: true)
    press(run, "Group 1 of 3", "b\r")
    press(run, "Group 2 of 3", "q\r")
    expect run.wait_for_exit(1m) == 0
    empty_rules_file()
    expect run.stdout() == answer("b q")
    expect not run.terminal_output().contains("What now?")
  })
}

// What might be typed is cut from these: the answers, what the menus say of them, and other text.
table Wording | text: Str {
  skip        | "skip: leave it shown"
  blocker     | "blocker: keep rules from hiding it"
  everywhere  | "everywhere: mark it as a blocker in every file"
  rule        | "rule: write an ignore rule in your editor"
  quit        | "quit: stop here"
  accept      | "accept: hide these groups, and save the rule at the end"
  revise      | "revise: open the rule in your editor again"
  discard     | "discard: go back to the group"
  gapped      | "blkr"
  accented    | "áccept"
  blank       | "  "
}

data Typed { wording: Wording, start: u8?, size: TypedSize, is_capital: Bool, is_padded: Bool }
type TypedSize = Int where 1 <= it <= 12
type TypedLines = List<Typed> where it.size <= 6

// This is never empty, since Enter alone is an answer only on a terminal.
fn Typed.text(self) -> Text {
  whole = @wording.text
  skipped = whole.first_chars((@start else 0) % whole.char_count())
  part = whole[skipped.size..].first_chars(@size)
  cased = if @is_capital { part.upper_ascii() } else { "{part}" }
  if @is_padded { " {cased} " } else { cased }
}

// What a run's answers did: the groups and the previews that it showed, its summary and its file.
fn outcome_of(printed: Str) -> (Int, Int, Text, Text) {
  summary = printed.cut_last_text("Summary: ").1 else panic("the run printed no summary")
  saved = read_file(".triage-ignore") else ""
  (printed.count("Group "), printed.count("The rule"), summary.replace("\r", ""), saved)
}

fn expect_the_same_as_piped(lines: [Text]) {
  with_tool(() => {
    piped = outcome_of(run_command("log", input: lines.join("\n")).stdout)
    empty_rules_file()
    run = start_command("log", has_terminal: true)
    for keys in lines.map(line => "{line}\r") + ["\u{4}"] {
      if run.wait_for_exit(1s) is none { run.type_text(keys) }
    }

    expect run.wait_for_exit(1m) == 0
    expect outcome_of(run.terminal_output()) == piped
  })
}

test "any typed answers do on a terminal just what they do from a pipe" (
  starts_at_rule: Bool,
  lines: TypedLines,
) with scenarios {
  opening: List<Text> = if starts_at_rule { ["rule"] } else { [] }
  expect_the_same_as_piped(opening + lines.map(line => line.text()))
}

test "at either menu, each letter does on a terminal just what it does from a pipe" with scenarios {
  letter = "{Char(each(u8('a')..='z'))}"
  opening: List<Text> = if each(false, true) { ["rule"] } else { [] }
  expect_the_same_as_piped(opening + [letter])
}

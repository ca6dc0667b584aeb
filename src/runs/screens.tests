// Shortens what a walkthrough prints, so that a test shows only what it's about.
import server/scenarios { write_file }
import /src/main { answer }

const menu = "What now? [s]kip, [b]locker, [e]verywhere, [r]ule, [q]uit"

// A group on screen. `heading` is as in "2 of 3: 1 error". `after` is what's printed from its menu
// to the next group.
data Screen { heading: Str, file: Str, code: Str, message: Str, first: Str, after: Str }

fn field(line: Str, label: Str) -> Str {
  line.strip_prefix("  {label.pad_end(9)}") else panic("a screen has no {label} line")
}

fn read_screen(text: Str) -> Screen {
  (lines, some(after)) = text.cut_text("\n{menu}\n") else panic("a screen has no menu")
  [heading, file, code, message, first] = lines.split('\n').list() else {
    panic("a screen isn't five lines")
  }

  Screen {
    heading,
    file: field(file, "file:"),
    code: field(code, "code:"),
    message: field(message, "message:"),
    first: field(first, "first:"),
    after,
  }
}

fn screens_in(printed: Str) -> List<Screen> {
  printed.split_text("\nGroup ").list()[1..].map(text => read_screen(text))
}

// Puts each screen and its menu on two lines: the heading, file, code and message, and then the
// group's first line. The rest is kept, and a screen in any other form fails the test.
pub fn in_short(printed: Str) -> Text {
  var short = "{printed.cut_text("\nGroup ").0}"
  for Screen { heading, file, code, message, first, after } in screens_in(printed) {
    short.add("Group {heading} | {file} | {code} | {message}\n  {first}\n{after}")
  }

  short
}

// The group's line in a summary.
fn Screen.listed(self) -> Text {
  [_, "of", _, count, severity] = @heading.words().list() else panic("a heading is misspelled")
  file = if @file == "(none)" { "" } else { "{@file}: " }
  code = if @code == "(none)" { "" } else { " [{@code}]" }
  "  {count} x {file}{severity.trim_suffix("s")}: {@message}{code}\n"
}

// Returns the opening line of a walkthrough of the log, and its screens in short. It marks every
// group that's shown, and expects the summary to agree with the screens.
pub fn groups_in(log: Str, rules: Str = "") -> Text {
  write_file("log", log)
  if not rules.is_empty() { write_file(".triage-ignore", rules) }
  printed = answer("b ".repeat(log.lines().size))
  (opening, summary) = in_short(printed).cut_text("\n\nSummary: ")

  screens = screens_in(printed)
  all = opening.words().get(1)?.to_int() else panic("the opening line has no count")
  blockers = screens.size.with_noun("blocker", "blockers")
  expect summary == """
    {all.with_noun("group", "groups")} = {all - screens.size} hidden + {screens.size} shown
    Shown: {blockers}, 0 skipped, 0 not reached
    Blockers:
    {screens.map(screen => screen.listed()).join("")}Saved {blockers} to .triage-ignore

    """
  opening
}

// Shortens what a walkthrough prints, so that a test shows only what it's about.

const menu = "What now? [s]kip, [b]locker, [e]verywhere, [r]ule, [q]uit"

// A group on screen. `heading` is as in "2 of 3: 1 error". `after` is what's printed from its menu
// to the next group.
data Screen { heading: Str, file: Str, code: Str, message: Str, first: Str, after: Str }

fn field(line: Str, label: Str) -> Str {
  line.strip_prefix("  {label.pad_end(9)}") else panic("a screen has no {label} line")
}

fn read_screen(text: Str) -> Screen {
  (lines, some(after)) = text.cut_text("\n{menu}\n") else panic("a screen has no menu")
  [heading, file, code, message, first] = lines.split('\n').list() else {
    panic("a screen isn't five lines")
  }

  Screen {
    heading,
    file: field(file, "file:"),
    code: field(code, "code:"),
    message: field(message, "message:"),
    first: field(first, "first:"),
    after,
  }
}

// Puts each screen and its menu on two lines: the heading, file, code and message, and then the
// group's first line. The rest is kept, and a screen in any other form fails the test.
pub fn in_short(printed: Str) -> Text {
  parts = printed.split_text("\nGroup ").list()
  parts[0]
    + parts[1..]
      .map(part => {
        Screen { heading, file, code, message, first, after } = read_screen(part)
        "Group {heading} | {file} | {code} | {message}\n  {first}\n{after}"
      })
      .join("")
}

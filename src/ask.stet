// Asks the developer to choose, from a menu on a terminal, or else by reading whole lines.
import io
import screen_io
import system
import terminal
import ./choices { Choice, begun_by, hints }
import ./menu

// The developer won't be answering any more.
pub data Stopped {}

// Prints a line, or fails, so that no answer is taken for something that wasn't shown.
// Console.print would go on waiting for a stalled reader after a signal, and the rules would never
// be saved.
pub fn show(text: Str) {
  claim if succeeds { io.printed() == text + "\n" }

  io.write_stdout("{text}\n")
}

// Returns the index of the choice. The last one has to be the way out, since Esc picks it.
pub fn choose(question: Str, choices: [Choice]) -> Size {
  require not choices.is_empty()

  from_menu(question, choices) catch e {
    match e {
      terminal.NoTerminal(_) => from_lines(question, choices)
      screen_io.Interrupted(_) => fail Stopped {}
      system.FsError(reason) => fail io.error("terminal", reason)
    }
  }
}

fn from_menu(question: Str, choices: [Choice]) -> Size {
  require not choices.is_empty()

  // If either stream is a pipe or a file, from_lines asks, even if there's a terminal for a menu.
  if not Terminal.is_terminal(:input) or not Terminal.is_terminal(:output) {
    fail terminal.NoTerminal {}
  }

  picked =
    terminal.prompt(screen => with screen_io.ScreenIo = screen { menu.select(question, choices) })

  picked else choices.size - 1
}

fn from_lines(question: Str, choices: [Choice]) -> Size {
  loop {
    show("{question} {hints(choices)}")
    line = io.read_stdin_line(system.no_limit) else fail Stopped {}
    if begun_by(line.utf8_lossy(), choices) is some(index) { return index }
    for choice in choices { show("  {choice.line()}") }
  }
}

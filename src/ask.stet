// Asks the developer to choose, from a menu on a terminal, or else by reading whole lines.
import io
import screen_io
import system
import terminal
import extra/prompt

// The developer won't be answering any more.
pub data Stopped {}

// `word` is what to type. The words of one question begin with different letters.
pub data Choice { word: Text, meaning: Text }

// Prints a line, or fails, so that no answer is taken for something that wasn't shown.
// Console.print would go on waiting for a stalled reader after a signal, and the rules would never
// be saved.
pub fn show(text: Str) {
  claim if succeeds { io.printed() == text + "\n" }

  io.write_stdout("{text}\n")
}

// Returns the index of the choice. The last one has to be the way out, since Esc picks it.
pub fn choose(question: Str, choices: [Choice]) -> Size {
  require not choices.is_empty()

  from_menu(question, choices) catch e {
    match e {
      terminal.NoTerminal(_) => from_lines(question, choices)
      screen_io.Interrupted(_) => fail Stopped {}
      system.FsError(reason) => fail io.error("terminal", reason)
    }
  }
}

fn from_menu(question: Str, choices: [Choice]) -> Size {
  require not choices.is_empty()

  // If either stream is a pipe or a file, from_lines asks, even if there's a terminal for a menu.
  if not Terminal.is_terminal(:input) or not Terminal.is_terminal(:output) {
    fail terminal.NoTerminal {}
  }

  var menu = prompt.Menu.new(question, choices.map(choice => "{choice.word}: {choice.meaning}"))
  picked = terminal.prompt(screen => with screen_io.ScreenIo = screen { menu.select() })
  picked else choices.size - 1
}

fn from_lines(question: Str, choices: [Choice]) -> Size {
  hints = choices.map(choice => "[{choice.word.first_chars(1)}]{choice.word[1..]}").join(", ")
  loop {
    show("{question} {hints}")
    answer = read_answer()
    if choices.find_where(choice => not answer.is_empty() and choice.word.starts_with(answer))
        is some(index) {
      return index
    }

    for choice in choices { show("  {choice.word}: {choice.meaning}") }
  }
}

fn read_answer() -> Text {
  line = io.read_stdin_line(system.no_limit) else fail Stopped {}
  line.utf8_lossy().trim().lower_ascii()
}

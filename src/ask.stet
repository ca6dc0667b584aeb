// Asks the developer to choose.
import io
import system

// The developer won't be answering any more.
pub data Stopped {}

// `word` is what to type. The words of one question begin with different letters.
pub data Choice { word: Text, meaning: Text }

// Returns the index of the choice.
pub fn choose(question: Str, choices: [Choice]) -> Size {
  hints = choices.map(choice => "[{choice.word.first_chars(1)}]{choice.word[1..]}").join(", ")
  loop {
    Console.print("{question} {hints}")
    answer = read_answer()
    if choices.find_where(choice => not answer.is_empty() and choice.word.starts_with(answer))
        is some(index) {
      return index
    }

    for choice in choices { Console.print("  {choice.word}: {choice.meaning}") }
  }
}

fn read_answer() -> Text {
  line = io.read_stdin_line(system.no_limit) else fail Stopped {}
  line.utf8_lossy().trim().lower_ascii()
}

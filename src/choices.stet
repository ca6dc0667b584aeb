// The answers that a question offers, and what typed text picks, on a terminal or from a pipe.

// `word` is what to type. The words of one question begin with different letters.
pub data Choice { word: Text, meaning: Text }

pub fn Choice.line(self) -> Text { "{@word}: {@meaning}" }

// Returns the index of the choice whose word the text begins. Case and spaces around it don't
// count.
pub fn begun_by(typed: Str, choices: [Choice]) -> Size? {
  start = typed.trim().lower_ascii()
  choices.find_where(choice => not start.is_empty() and choice.word.starts_with(start))
}

pub fn hints(choices: [Choice]) -> Text {
  choices.map(choice => "[{choice.word.first_chars(1)}]{choice.word[1..]}").join(", ")
}

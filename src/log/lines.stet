// What a reader is given of a log.

// A cleaned line. `heading` is the latest line above it that's neither blank nor indented.
// `place_below` is the place that the next line gives, as rustc's and Ruff's "--> a.rs:1:2" does.
pub data Line { text: Str, heading: Str, place_below: Str? }

pub fn Line.is_indented(self) -> Bool { @text.starts_with(" ") }

// A line in the form "HEAD: BODY". `file` is what the head names, without its position.
pub data Parts { head: Str, body: Str, file: Str, has_position: Bool }

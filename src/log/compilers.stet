// Reads labeled messages, as GCC, Clang, rustc, MSVC, tsc and many other tools write them.
import ./findings { Finding }
import ./labels { parse_label, split_label }
import ./lines { Line, Parts }
import ./places { split_position }

// Reads "error: text". If it's from rustc, the next line has its place.
pub fn label_first(line: Line, parts: Parts) -> Finding? {
  // A path can begin like a label, as "Error Handling/a.c:3" does.
  if parts.has_position { return none }
  label = try parse_label(parts.head)
  place = line.place_below else return Finding("", label, parts.body)
  Finding(split_position(place).0, label, parts.body, :place_below(place))
}

// Reads "a.c:3:9: error: text" or "collect2: error: text".
pub fn label_after_place(parts: Parts) -> Finding? {
  (label, text) = try split_label(parts.body)
  Finding(parts.file, label, text)
}

// Takes a log's line back to what the tool itself wrote.
import printf
import ./prefixes

const color_ends = ascii_set_where(c => c is '@'..='~')

// What `tput sgr0` prints under xterm, tmux, vt220 and rxvt.
const sgr0_forms: List<Text> = [
  "\u{1b}(B\u{1b}[m",
  "\u{1b}[m\u{f}",
  "\u{1b}[m\u{1b}(B",
  "\u{1b}[0m\u{f}",
]

// Returns the line with no colors, prefixes or controls, or none if the tool wrote nothing on it.
// A line on which it wrote only colors comes back empty, and so still parts its neighbors.
pub fn clean(raw: Str) -> Text? {
  // These two land on a line by chance, from a script or from the start of a joined log, so they
  // mustn't count as written on it. sgr0 is first, since it may end the log before the mark.
  after_sgr0 = without_sgr0(raw)
  written = without_byte_order_marks(after_sgr0)

  // Colors go before prefixes, since CI may color its time. The test spares most lines a copy.
  uncolored: Str = if written.has('\u{1b}') { without_colors(written) } else { written }
  own = prefixes.strip(uncolored)
  if own.is_empty() and not has_own_colors(written, uncolored) { return none }
  printf.replace_control_chars(own.replace("\t", " "))
}

// On a line with no text, colors are the tool's if they're just what follows the prefixes.
fn has_own_colors(written: Str, uncolored: Str) -> Bool {
  colors_size = written.size - uncolored.size
  colors_size > 0 and prefixes.strip(written).size == colors_size
}

// Unlike a color, sgr0 also resets the character set, which without_colors doesn't know of.
fn without_sgr0(line: Str) -> Text {
  var rest = "{line}"
  if not line.has('\u{f}') and not line.contains("\u{1b}(") { return rest }  // This is for speed.
  for form in sgr0_forms { rest = rest.replace(form, "") }
  rest
}

// An empty log still has its mark, so several can begin one line.
fn without_byte_order_marks(line: Str) -> Str {
  var rest = line
  while rest.strip_prefix("\u{feff}") is some(after) { rest = after }
  rest
}

// Removes the colors and links that a compiler writes for a terminal.
fn without_colors(line: Str) -> Text {
  var plain = ""
  for index, piece in line.split('\u{1b}').list() {
    plain.add(if index == 0 { piece } else { after_escape(piece) })
  }

  plain
}

// `piece` follows an ESC. Returns what's left of it after the escape sequence.
fn after_escape(piece: Str) -> Str {
  if piece.strip_prefix("[") is some(color) { return color.cut_in(color_ends).1 else "" }

  // A link ends with BEL, or else with ESC and a backslash, which then begins the next piece.
  if piece.starts_with("]") { return piece.cut('\u{7}').1 else "" }
  piece.trim_prefix("\\")
}

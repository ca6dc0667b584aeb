// Reads the messages of GNU ld, gold and lld.
import ./findings { Finding }
import ./labels { note, parse_label, split_label, unlabeled }
import ./lines { Line, Parts }
import ./places { is_excerpt, separators, split_path, split_position }

// Reads a line that begins with the linker's own name.
pub fn named(line: Line) -> Finding? {
  (linker, said) = try split_linker(line.text)
  finding_in(linker, said)
}

// GNU ld leaves its name off the line under a function's heading. Old versions seldom give it.
pub fn unnamed(line: Line, parts: Parts) -> Finding? {
  if not parts.has_position or line.is_indented() { return none }
  if not is_function_heading(line.heading) and not parts.head.contains("+0x") { return none }
  finding_in("", line.text.trim())
}

// Splits "/usr/bin/ld: text" or "ld:link.ld:3: text" into the linker and what it says.
fn split_linker(line: Str) -> (Str, Str)? {
  (program, said) = try split_path(line, may_be_one_letter: false)
  name = (try program.split_in(separators).last()).trim_suffix(".exe")

  // A cross linker has its target first, as in "arm-none-eabi-ld".
  if (try name.split('-').last()) is not "ld" | "ld.bfd" | "ld.gold" | "ld.lld" { return none }
  (program, said.trim())
}

fn is_function_heading(line: Str) -> Bool {
  line.ends_with(":") and line.contains(": in function ")
}

// GNU ld labels few of its lines. `body` is the line without the linker's own name.
fn finding_in(linker: Str, body: Str) -> Finding {
  if is_function_heading(body) { return Finding(linker, note, body) }
  (file, said) = split_linker_place(body) else (linker, body)
  (label, text) = split_label(said) else (unlabeled, said)
  Finding(file, label, text)
}

// Splits "a.o:a.c:3: text" or "a.o: warning: text" into its file and the rest.
fn split_linker_place(body: Str) -> (Str, Str)? {
  (head, rest) = body.cut_text(": ")
  said = try rest
  (file, has_position) = split_position(head)
  comes_before_label = parse_label(head) is none and split_label(said) is not none
  if not has_position and not comes_before_label { return none }

  if gold_source(file, said) is some(source) { return (source, said) }

  // The object, which may be a temporary file, comes before the source that it was built from.
  for ending in [".o:", ".o):", ".obj:", ".obj):"] {
    if file.cut_text(ending).1 is some(source) { return (source, said) }
  }

  (file, said)
}

// Returns the source of gold's "a.o:a.c:function f", if what's `said` of that place has a label.
pub fn gold_source(place: Str, said: Str) -> Str? {
  (object, after_object) = place.cut_text(if place.contains(".o):") { ".o):" } else { ".o:" })
  (source, symbol) = try split_path(try after_object, may_be_one_letter: true)

  // With no source, the first colon may be the symbol's own, as in "ns::f" or "f[abi:cxx11]".
  is_in_symbol = symbol.starts_with(":") or source.ends_with("[abi")
  if is_in_symbol or source.is_empty() or symbol.is_empty() { return none }
  if is_excerpt(object) or split_label(said) is none { return none }
  source
}

// Reads the file and the position at which a message is, and spells each file in one way.

pub const separators = ascii_set(`/\`)
pub const digits = ascii_set("0123456789")

// Returns the file of "a.c:3:9", "a.c(3,9)" or "a.o:(.text+0x1f)", and whether it had a position.
pub fn split_position(place: Str) -> (Str, Bool) {
  var file = place
  if place.strip_suffix(")")?.cut_last('(') is some((before, some(inside))) {
    is_section = before.ends_with(":") or inside.contains("+0x")
    if is_section or inside.split(',').all(is_digits) { file = before.trim_suffix(":") }
  }

  while file.cut_last(':') is (before, some(number)) and is_digits(number) { file = before }
  (file, file.size < place.size)
}

pub fn is_digits(text: Str) -> Bool { not text.is_empty() and text.trim_chars(digits).is_empty() }

// Splits "PATH:REST" at the first colon that isn't a drive's. If the path may be one letter, as in
// "x:main", then it takes a separator after that colon to make it a drive.
pub fn split_path(text: Str, may_be_one_letter: Bool) -> (Str, Str)? {
  has_drive =
    text.get(1) is some(':') and (not may_be_one_letter or text.get(2) is some('/' | '\\'))
  after_drive = if has_drive { 2 } else { 0 }
  end = after_drive + try text[after_drive..].find(':')
  (text[..end], text[end + 1..])
}

// Source code can look like a place, but it's quoted or has a gutter.
pub fn is_excerpt(place: Str) -> Bool { place.has('|') or place.has('"') }

// Resolves "." and "..", since a header is spelled differently from each folder that includes it.
// A path with any backslash is from Windows, where either separator may be used.
pub fn tidy_path(path: Str) -> Text {
  spelled = path.trim()
  root = spelled[..spelled.skip(0, separators)]
  var names = List<Str>()
  for name in spelled.split_in(separators) {
    if name == ".." and names.last() is some(last) and last != ".." {
      _ = names.pop()
    } else if name is not "." | "" {
      names.push(name)
    }
  }

  (root + names.join(if spelled.has('\\') { `\` } else { "/" })).trim()
}

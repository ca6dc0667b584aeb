// Turns a log's bytes into its text.

// A compiler quotes source code in whatever encoding it has, so a log needn't be valid in its own.
pub fn decode(bytes: [u8]) -> Text {
  match bytes {
    [0xff, 0xfe, ..] => from_utf16(bytes[2..], pair => pair.le16(0))
    [0xfe, 0xff, ..] => from_utf16(bytes[2..], pair => pair.be16(0))
    else => bytes.utf8_lossy()
  }
}

// An odd last byte is no unit, so it becomes U+FFFD, as an unpaired surrogate does.
fn from_utf16(bytes: [u8], read_unit: fn([u8]) -> u16?) -> Text {
  Text.from_utf16(bytes.chunks(2).map(pair => read_unit(pair) else 0xfffd))
}

// Merges a build's repeated messages into groups.
import ./log/findings { Message }
import ./log/labels { Severity }

// What the messages of a group have in common. `message` is normalized.
pub data Signature { file: Text, code: Text, message: Text }

// `severity` is the worst among the group's messages, and `example` is the first of their lines.
pub data Group { signature: Signature, count: Size, severity: Severity, example: Text }

const word_bytes = ascii_set_where(c => c is 'a'..='z' | 'A'..='Z' | '0'..='9' | '_')

// Errors come first, so that blockers can be marked before a rule for a warning might hide them.
pub fn merge(messages: [Message]) -> List<Group> {
  // A group's count is the number of raw messages that have its signature.
  claim every group in result {
    group.count == messages.count(message => signature_of(message) == group.signature)
  }

  // Every message is in exactly one group, and no group is empty.
  claim every message in messages {
    result.count(group => group.signature == signature_of(message)) == 1
  }

  claim every group in result { group.count > 0 }
  claim result.sum(group => group.count) == messages.size

  // No two groups have the same signature.
  claim every signature: Signature { result.count(group => group.signature == signature) <= 1 }

  var by_signature = Map<Signature, Group>()
  for index, message in messages {
    invariant every key, group in by_signature {
      group.signature == key
        and group.count > 0
        and group.count == messages[..index].count(each => signature_of(each) == key)
    }

    invariant every each in messages[..index] { by_signature.has(signature_of(each)) }
    invariant every key: Signature {
      by_signature.values().count(group => group.signature == key) == Int(by_signature.has(key))
    }

    invariant by_signature.values().sum(group => group.count) == index

    signature = signature_of(message)
    edit group = by_signature.get_or_insert(signature, Group {
      signature,
      count: 0,
      severity: message.severity,
      example: message.line,
    })

    group.count += 1
    if message.severity is :error { group.severity = :error }
  }

  by_signature.values().sorted_by(group => group.severity is :warning)
}

fn signature_of(message: Message) -> Signature {
  // Messages about different files, or with different codes, never share a group.
  claim result.file == message.file and result.code == message.code

  Signature { file: message.file, code: message.code, message: normalize(message.text) }
}

// Evens out spacing and quotation marks, and replaces each number with "<n>". Names are kept.
fn normalize(text: Str) -> Text {
  spaced = text.words().list().join(" ")
  without_numbers(spaced.replace("‘", "'").replace("’", "'").replace("`", "'"))
}

fn without_numbers(text: Str) -> Text {
  var output = "", rest = text
  while rest.find_in(word_bytes) is some(start) {
    end = rest.skip(start, word_bytes)
    word = rest[start..end]
    output.add(rest[..start])
    output.add(if is_number(word) { "<n>" } else { word })
    rest = rest[end..]
  }

  output + rest
}

fn is_number(word: Str) -> Bool {
  if word.strip_prefix("0x") is some(hex) {
    return hex.bytes.all(byte => byte.to_digit(16) is not none)
  }

  word.bytes.all(byte => byte.is_digit())
}

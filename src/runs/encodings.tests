// Logs in UTF-16, with byte order marks, or with bytes that aren't valid.
import server/scenarios { CommandResult, run_command, write_file }
import /src/main { answer, empty_rules_file, log, unused_in_util, with_tool }

test "a log needn't be UTF-8" with scenarios {
  with_tool(() => {
    write_file("log", concat(["\u{feff}a.c:1: error: caf", [0xe9]]))
    expect answer("b").contains("  1 x a.c: error: caf\u{fffd}\n")
  })
}

type ByteOrder = little | big

// Returns a file that has a byte order mark, and then the units.
fn utf16_file(units: [u16], order: ByteOrder) -> List<u8> {
  var bytes = List<u8>()
  for unit in [u16(0xfeff)] + units {
    if order is :big { bytes.put_be16(unit) } else { bytes.put_le16(unit) }
  }

  bytes
}

test "a log in UTF-16 is read, in either byte order" with scenarios {
  with_tool(() => {
    in_utf8 = answer("b s s")
    empty_rules_file()
    write_file("log", utf16_file(log.replace("\n", "\r\n").to_utf16(), each(ByteOrder.all)))
    expect answer("b s s") == in_utf8
  })
}

test "in UTF-16, an unpaired surrogate or an odd last byte becomes U+FFFD" with scenarios {
  units = "a.c:1: error: ".to_utf16() + [0xd83d, 'x', 0xde00, 0xd83d, 0xde00, 0xd83d]
  (odd_byte, ending) = each(("", ""), ("y", "\u{fffd}"))
  with_tool(() => {
    write_file("log", concat([utf16_file(units, each(ByteOrder.all)), odd_byte]))
    listed = "a.c: error: \u{fffd}x\u{fffd}\u{1f600}\u{fffd}{ending}\n"
    expect answer("b").ends_with("{listed}Saved 1 blocker to .triage-ignore\n")
  })
}

test "without its byte order mark, a log isn't taken for UTF-16" with scenarios {
  with_tool(() => {
    write_file("log", utf16_file(log.to_utf16(), each(ByteOrder.all))[2..])
    expect run_command("log").stdout.starts_with("Found 0 groups")
  })
}

test "any log gives the same run in UTF-16 as in UTF-8" (
  start: Text,
  said: Text,
  has_own_mark: Bool,
  order: ByteOrder,
) with scenarios {
  text = "{if has_own_mark { "\u{feff}" } else { "" }}{start}a.c:1: error: {said}"
  with_tool(() => {
    write_file("log", text)
    in_utf8 = run_command("log", input: "b\n")
    empty_rules_file()
    write_file("log", utf16_file(text.to_utf16(), order))
    expect run_command("log", input: "b\n") == in_utf8
  })
}

// A log of one line, or an empty one, which still has its mark.
type LogPart = empty | gcc | rustc | timed

test "logs that each have a byte order mark give the run of their texts, once they're joined" (
  parts: List<LogPart>,
  order: ByteOrder?,
) with scenarios {
  var plain = "", joined = List<u8>()
  for part in parts {
    text = match part {
      :empty => ""
      :gcc => "a.c:1:5: error: no\r\n"
      :rustc => "error[E0425]: no\r\n"
      :timed => "2027-01-07T15:07:00Z a.c:1:5: error: no\r\n"
    }

    plain.add(text)
    joined += if order is some(bytes) {
      utf16_file(text.to_utf16(), bytes)
    } else {
      concat(["\u{feff}", text])
    }
  }

  with_tool(() => {
    write_file("log", plain)
    unmarked = run_command("log --check")
    write_file("log", joined)
    expect run_command("log --check") == unmarked
  })
}

test "a byte order mark on a later line loses no message, and splits no group" with scenarios {
  with_tool(() => {
    write_file(".triage-ignore", unused_in_util)
    write_file(
      "log",
      """
        \u{feff}util.c:1:17: warning: unused variable 'u' [-Wunused-variable]
        \u{feff}error[E0425]: cannot find value `x` in this scope
         --> m.rs:1:12
        \u{feff}util.c:1:17: warning: unused variable 'u' [-Wunused-variable]
        \u{feff}\u{feff}2027-01-07T15:07:00.0047514Z util.c:1:17: warning: unused variable 'u' [-Wunused-variable]
        \u{feff}\u{1b}[1m2>\u{1b}[0mutil.c:1:17: warning: unused variable 'u' [-Wunused-variable]

        """,
    )
    expect run_command("log --check") == CommandResult {
      exit_code: 1,
      stdout: """
        Found 2 groups (5 messages). Saved rules hide 1 group (4 messages).

        Summary: 2 groups = 1 hidden + 1 shown
        Shown: 0 blockers, 0 skipped, 1 not reached
        Not reached:
          1 x m.rs: error: cannot find value 'x' in this scope [E0425]
            m.rs:1:12: error[E0425]: cannot find value `x` in this scope

        """,
    }
  })
}

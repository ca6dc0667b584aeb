// The example that README.md begins with.
import server/scenarios { run_command, write_file }
import /src/main { answer, with_tool }

const readme: [u8] = embed "../../README.md"

// Returns the output as README.md would show it, in a block of its own.
fn as_block(printed: Str) -> Text {
  lines = printed.lines().map(line => "    {line}".trim_end() + "\n")
  "\n\n{lines.join("")}\n"
}

test "README.md's example prints what it shows" with scenarios {
  text = readme.utf8() else panic("README.md isn't UTF-8")
  after_start = text.cut_text("<<'END'\n").1 else panic("README.md has no example")
  log = after_start.cut_text("    END\n").0.lines().map(line => line.trim()).join("\n")
  with_tool(() => {
    write_file("log", log)
    expect text.contains(as_block(answer("blocker rule accept")))
    checked = run_command("log --check")
    expect checked.exit_code == 1 and text.contains(as_block(checked.stdout))
  })
}

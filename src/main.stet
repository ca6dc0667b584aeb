// The command line, and the files that it names.
import cli
import io
import system
import ./build_log
import ./groups
import ./report
import ./session
import ./walkthrough { Walkthrough }

// Steps through a build's errors, and saves rules for the ones to ignore.
data Options {
  log: cli.File,  // the build's output
}

Options is cli.Cli { log as "LOG" }

const bad_input: u8 = 2

fn report_error(exit_code: u8, message: Str) -> u8 {
  io.report(exit_code, "triage: {system.unquoted_line(message)}")
}

// A compiler quotes source code in whatever encoding it has, so a log needn't be valid UTF-8.
fn read_log(path: Path) -> List<build_log.Message> {
  build_log.messages(io.read(path).utf8_lossy().trim_prefix("\u{feff}"))
}

fn main() -> u8 {
  options = cli.read<Options>("triage") catch e { return cli.report(e) }
  messages = read_log(options.log.path()) catch e { return report_error(bad_input, "{e}") }
  var walk = Walkthrough(groups.merge(messages), [])
  session.run(edit walk)
  Console.print(report.summary(walk))
  0
}

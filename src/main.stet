// The command line, and the files that it names.
import cli
import io
import screen_io
import sockets
import terminal
import user
import ./ask
import ./build_log
import ./check
import ./ending
import ./groups
import ./log/encodings
import ./log/findings { Message }
import ./report
import ./rules_file
import ./session
import ./trouble { bad_input, not_saved, report_error }
import ./walkthrough { Walkthrough }

// Nothing is written but the rules file, and the editor's draft.
claim never uses files except [files.read, rules_file.save, user.any_editor]

// Apart from --help, nothing is printed by a call that can't tell us if the output was lost.
claim never uses Console except [
  ask.show,
  terminal.prompt,
  screen_io.ScreenIo,
  cli.read,
  cli.report,
]

// There's no session that isn't followed by a save.
claim never uses session.run except [ending.walk_and_save]

// Steps through a build's errors, and saves its blockers, and rules for the ones to ignore.
data Options {
  log: cli.File,     // the build's output
  rules: cli.File?,  // the project's rules and blockers (default: .triage-ignore)
  check: Bool,       // ask and save nothing, and exit with 1 if any group is shown
}

Options is cli.Cli { log as "LOG", rules as "--rules FILE" }

fn read_log(path: Path) -> List<Message> { build_log.messages(encodings.decode(io.read(path))) }

fn main() -> u8 {
  // Rules are saved to the file that they were loaded from.
  claim before rules_file.save(path, _) { rules_file.load(path) returned _ }

  // A failed save gives its own exit code.
  claim if rules_file.save failed _ { result == not_saved }

  // A session starts with the groups of the log, and the rules and blockers that were loaded.
  claim before session.run(walk) {
    any rules_file.load(_) returned loaded { walk.loaded == loaded }
      and any read_log(_) returned messages {
        walk.entries.map(entry => entry.group) == groups.merge(messages)
      }
  }

  // So does a check, with no decisions made.
  claim before check.run(walk) {
    walk.accepted.is_empty()
      and any rules_file.load(_) returned loaded { walk.loaded == loaded }
      and any read_log(_) returned messages {
        walk.entries.map(entry => entry.group) == groups.merge(messages)
      }
  }

  // With --check nothing is asked or saved, and the exit code is the check's unless an input
  // can't be read.
  claim after cli.read<Options> returned options {
    if options.check {
      session.run never called
        and rules_file.save never called
        and ((result == bad_input and (read_log failed _ or rules_file.load failed _))
          or any check.run(_) returned code { result == code })
    }
  }

  // A log with no messages is warned of, whatever happens next.
  claim after read_log(_) returned messages {
    if messages.is_empty() {
      any io.print_error(text) returned _ {
        text.starts_with("triage: warning: no messages found in ")
      }
    }
  }

  // No other log gets that warning, even if rules hide all of its groups.
  claim before report.no_messages(_) {
    any read_log(_) returned messages { messages.is_empty() }
  }

  options = cli.read<Options>("triage") catch e { return cli.report(e) }
  rules_path: Path = if options.rules is some(file) { file.path() } else { ".triage-ignore" }
  messages = read_log(options.log.path()) catch e { return report_error(bad_input, "{e}") }
  if messages.is_empty() { trouble.warn(report.no_messages(options.log.text())) }
  loaded = rules_file.load(rules_path) catch e { return report_error(bad_input, e.message) }

  var walk = Walkthrough(groups.merge(messages), loaded)
  if options.check { return check.run(walk) }

  // A signal, such as from a closed window, ends the walkthrough as quitting does.
  (exit_code, received) = sockets.until_signal([:int, :term, :hup, :quit, :xcpu], 10s, () => {
    ending.walk_and_save(edit walk, rules_path)
  })

  if received is some(signal) { Signals.exit_with_signal(signal) }
  exit_code
}

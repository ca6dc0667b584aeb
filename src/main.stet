// The command line, and the files that it names.
import cli
import io
import screen_io
import sockets
import system
import terminal
import user
import ./ask
import ./build_log
import ./log/encodings
import ./log/findings { Message }
import ./groups
import ./report
import ./rules { Loaded }
import ./rules_file
import ./session
import ./walkthrough { Walkthrough }

// Nothing is written but the rules file, and the editor's draft.
claim never uses files except [files.read, rules_file.save, user.any_editor]

// Apart from --help, nothing is printed by a call that can't tell us if the output was lost.
claim never uses Console except [
  ask.show,
  terminal.prompt,
  screen_io.ScreenIo,
  cli.read,
  cli.report,
]

// There's no session that isn't followed by a save.
claim never uses session.run except [walk_and_save]

// Steps through a build's errors, and saves its blockers, and rules for the ones to ignore.
data Options {
  log: cli.File,     // the build's output
  rules: cli.File?,  // the project's rules and blockers (default: .triage-ignore)
  check: Bool,       // ask and save nothing, and exit with 1 if any group is shown
}

Options is cli.Cli { log as "LOG", rules as "--rules FILE" }

type Unreadable { message: Text }

const groups_shown: u8 = 1
const bad_input: u8 = 2
const not_saved: u8 = 3
const closed_pipe: u8 = 141

fn report_error(exit_code: u8, message: Str) -> u8 {
  io.report(exit_code, "triage: {system.unquoted_line(message)}")
}

fn read_log(path: Path) -> List<Message> { build_log.messages(encodings.decode(io.read(path))) }

// Without this, a log that wasn't understood would look like a clean build's.
fn warn_of_no_messages(log: cli.File) {
  advice = "it may lack standard error, or be in a form that isn't read"
  io.print_error("triage: warning: no messages found in {log.text()}: {advice}")
}

fn read_rules(path: Path) -> Loaded {
  rules_file.load(path) catch e {
    message = match e {
      rules_file.SyntaxError(mistake) => "{path.display()}: {mistake.explanation()}"
      io.Error(failure) => "{failure}"
    }

    fail Unreadable { message }
  }
}

// Runs `work`, and returns its failure, if it has one.
fn failure_of(work: fn() fails io.Error) -> io.Error? {
  work() catch e { return e }
  none
}

// Reports a failure to read an answer or to print, and returns its exit code.
fn report_stream(failure: io.Error) -> u8 {
  match failure.reason {
    :canceled => 0  // This comes with a signal, which then ends the program.
    :closed => closed_pipe
    else => report_error(bad_input, "{failure}")
  }
}

fn print_summary(walk: Walkthrough, rules_path: Path, is_saved: Bool) {
  ask.show(report.summary(walk))
  if is_saved {
    print_saved(walk.accepted.size, "rule", rules_path)
    print_saved(walk.marked.size, "blocker", rules_path)
  }
}

fn print_saved(count: Int, noun: Str, rules_path: Path) {
  if count > 0 {
    ask.show("Saved {count.with_noun(noun, "{noun}s")} to {rules_path.display()}")
  }
}

// `session_failure` is what cut the session short, if anything did.
fn finish(walk: Walkthrough, rules_path: Path, session_failure: io.Error?) -> u8 {
  // The file is saved first, so that a stalled output can't lose a rule or a blocker.
  claim before ask.show(_) { rules_file.save called }

  save_failure = failure_of(() => rules_file.save(rules_path, walk))
  print_failure = failure_of(() => print_summary(walk, rules_path, save_failure is none))
  exit_code = if (session_failure else print_failure) is some(e) { report_stream(e) } else { 0 }
  if save_failure is some(e) {
    warn_of_conflicts(walk, walk.loaded)
    lost = if walk.marked.is_empty() { "rules" } else { "rules and blockers" }
    return report_error(not_saved, "the new {lost} may not have been saved: {e}")
  }

  // Another run, or a person, may have changed the file since it was loaded.
  reloaded = read_rules(rules_path) catch e {
    io.print_error("triage: warning: {e.message}")
    walk.loaded
  }

  warn_of_conflicts(walk, reloaded)
  exit_code
}

fn warn_of_conflicts(walk: Walkthrough, loaded: Loaded) {
  if report.conflicts(walk, loaded) is some(text) { io.print_error("triage: warning: {text}") }
}

fn walk_and_save(edit walk: Walkthrough, rules_path: Path) -> u8 {
  // However the session ends, what it ended with is saved, or the exit code says so.
  claim (result == not_saved
      and any rules_file.save(path, ended) failed _ { path == rules_path and ended == walk })
    or any rules_file.save(path, ended) returned _ { path == rules_path and ended == walk }

  session_failure = failure_of(() => session.run(edit walk))
  as_cleanup(() => finish(walk, rules_path, session_failure))
}

fn check(walk: Walkthrough) -> u8 {
  claim never uses files
  claim never uses programs
  claim never uses Stdin

  // It passes only if rules hide every group, and does pass then, unless its output is lost.
  spec is_clean = every entry in walk.entries { entry.status is :hidden }
  claim if result == 0 { is_clean }
  claim if ask.show never failed {
    result == if is_clean { 0 } else { groups_shown }
  }

  print_failure = failure_of(() => {
    ask.show(report.introduction(walk))
    ask.show(report.check_summary(walk))
  })

  warn_of_conflicts(walk, walk.loaded)
  exit_code = if print_failure is some(e) { report_stream(e) } else { 0 }
  if exit_code == 0 and walk.totals().shown > 0 { groups_shown } else { exit_code }
}

fn main() -> u8 {
  // Rules are saved to the file that they were loaded from.
  claim before rules_file.save(path, _) { rules_file.load(path) returned _ }

  // A failed save gives its own exit code.
  claim if rules_file.save failed _ { result == not_saved }

  // A session starts with the groups of the log, and the rules and blockers that were loaded.
  claim before session.run(walk) {
    any rules_file.load(_) returned loaded { walk.loaded == loaded }
      and any read_log(_) returned messages {
        walk.entries.map(entry => entry.group) == groups.merge(messages)
      }
  }

  // So does a check, with no decisions made.
  claim before check(walk) {
    walk.accepted.is_empty()
      and any rules_file.load(_) returned loaded { walk.loaded == loaded }
      and any read_log(_) returned messages {
        walk.entries.map(entry => entry.group) == groups.merge(messages)
      }
  }

  // With --check nothing is asked or saved, and the exit code is the check's unless an input
  // can't be read.
  claim after cli.read<Options> returned options {
    if options.check {
      session.run never called
        and rules_file.save never called
        and ((result == bad_input and (read_log failed _ or read_rules failed _))
          or any check(_) returned code { result == code })
    }
  }

  // A log with no messages is warned of, whatever happens next.
  claim after read_log(_) returned messages {
    if messages.is_empty() {
      any io.print_error(text) returned _ {
        text.starts_with("triage: warning: no messages found in ")
      }
    }
  }

  // No other log gets that warning, even if rules hide all of its groups.
  claim before warn_of_no_messages(_) {
    any read_log(_) returned messages { messages.is_empty() }
  }

  options = cli.read<Options>("triage") catch e { return cli.report(e) }
  rules_path: Path = if options.rules is some(file) { file.path() } else { ".triage-ignore" }
  messages = read_log(options.log.path()) catch e { return report_error(bad_input, "{e}") }
  if messages.is_empty() { warn_of_no_messages(options.log) }
  loaded = read_rules(rules_path) catch e { return report_error(bad_input, e.message) }

  var walk = Walkthrough(groups.merge(messages), loaded)
  if options.check { return check(walk) }

  // A signal, such as from a closed window, ends the walkthrough as quitting does.
  (exit_code, received) = sockets.until_signal([:int, :term, :hup, :quit, :xcpu], 10s, () => {
    walk_and_save(edit walk, rules_path)
  })

  if received is some(signal) { Signals.exit_with_signal(signal) }
  exit_code
}

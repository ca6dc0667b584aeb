// How a walkthrough ends: with a save, a summary, any warnings and an exit code.
import io
import ./ask
import ./report
import ./rules { Loaded }
import ./rules_file
import ./session
import ./trouble { failure_of, not_saved, report_error, report_stream, warn, warn_of_conflicts }
import ./walkthrough { Walkthrough }

pub fn walk_and_save(edit walk: Walkthrough, rules_path: Path) -> u8 {
  // However the session ends, what it ended with is saved, or the exit code says so.
  claim (result == not_saved
      and any rules_file.save(path, ended) failed _ { path == rules_path and ended == walk })
    or any rules_file.save(path, ended) returned _ { path == rules_path and ended == walk }

  session_failure = failure_of(() => session.run(edit walk))
  as_cleanup(() => finish(walk, rules_path, session_failure))
}

// `session_failure` is what cut the session short, if anything did.
fn finish(walk: Walkthrough, rules_path: Path, session_failure: io.Error?) -> u8 {
  // The file is saved first, so that a stalled output can't lose a rule or a blocker.
  claim before ask.show(_) { rules_file.save called }

  rules_file.save(rules_path, walk) catch e { return end_unsaved(walk, e, session_failure) }
  end_saved(walk, rules_path, session_failure)
}

fn end_saved(walk: Walkthrough, rules_path: Path, session_failure: io.Error?) -> u8 {
  summary = report.summary(walk) + report.saved_counts(walk, rules_path.display())
  exit_code = print_summary(summary, session_failure)
  warn_of_conflicts(walk, reload(rules_path) else walk.loaded)
  exit_code
}

// A failed save's exit code outranks any other.
fn end_unsaved(walk: Walkthrough, save_failure: io.Error, session_failure: io.Error?) -> u8 {
  _ = print_summary(report.summary(walk), session_failure)
  warn_of_conflicts(walk, walk.loaded)
  report_error(not_saved, report.unsaved(walk, "{save_failure}"))
}

// Returns the exit code for the run's input and output. Only their first failure is reported.
fn print_summary(summary: Str, session_failure: io.Error?) -> u8 {
  print_failure = failure_of(() => ask.show(summary))
  report_stream(session_failure else print_failure)
}

// Another run, or a person, may have changed the file since it was loaded.
fn reload(rules_path: Path) -> Loaded? {
  rules_file.load(rules_path) catch e {
    warn(e.message)
    return none
  }
}

// Tells of what went wrong, on standard error and by the exit code.
import io
import system
import ./report
import ./rules { Loaded }
import ./walkthrough { Walkthrough }

pub const groups_shown: u8 = 1
pub const bad_input: u8 = 2
pub const not_saved: u8 = 3
const closed_pipe: u8 = 141

// Prints the message, and returns the exit code.
pub fn report_error(exit_code: u8, message: Str) -> u8 {
  io.report(exit_code, "triage: {system.unquoted_line(message)}")
}

pub fn warn(message: Str) { io.print_error("triage: warning: {message}") }

pub fn warn_of_conflicts(walk: Walkthrough, loaded: Loaded) {
  if report.conflicts(walk, loaded) is some(text) { warn(text) }
}

// Runs `work`, and returns its failure, if it has one.
pub fn failure_of(work: fn() fails io.Error) -> io.Error? {
  work() catch e { return e }
  none
}

// Reports a failure to read an answer or to print, if there was one, and returns its exit code.
pub fn report_stream(failure: io.Error?) -> u8 {
  error = failure else return 0
  match error.reason {
    :canceled => 0  // This comes with a signal, which then ends the program.
    :closed => closed_pipe
    else => report_error(bad_input, "{error}")
  }
}

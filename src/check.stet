// A run with --check, which asks and saves nothing.
import ./ask
import ./report
import ./trouble { failure_of, groups_shown, report_stream, warn_of_conflicts }
import ./walkthrough { Walkthrough }

// Prints the groups that are shown, and returns the exit code.
pub fn run(walk: Walkthrough) -> u8 {
  claim never uses files
  claim never uses programs
  claim never uses Stdin

  // It passes only if rules hide every group, and does pass then, unless its output is lost.
  spec is_clean = every entry in walk.entries { entry.status is :hidden }
  claim if result == 0 { is_clean }
  claim if ask.show never failed {
    result == if is_clean { 0 } else { groups_shown }
  }

  print_failure = failure_of(() => {
    ask.show(report.introduction(walk))
    ask.show(report.check_summary(walk))
  })

  warn_of_conflicts(walk, walk.loaded)
  exit_code = report_stream(print_failure)
  if exit_code == 0 and walk.totals().shown > 0 { groups_shown } else { exit_code }
}

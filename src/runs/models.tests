// Whole runs on generated answers, compared with plain models.
import server/scenarios { read_file, run_command, write_file }
import /src/main { answer, conflict_warning, plan_edits, with_tool }
import /src/walkthrough
import ./grid { GridGroup, GridRule }

// The Bool says whether to accept the rule.
type Move = skip | blocker | everywhere | write(GridRule, Bool)
type Moves = List<Move> where it.size <= 8

// Returns the groups that are listed under each line that begins with `heading`.
fn lists_in(printed: Str, heading: Str) -> List<Text> {
  printed.split_text("\n{heading}").list()[1..].map(rest => {
    lines = rest.lines()[1..]
    end = lines.find_where(line => not line.starts_with("  ")) else lines.size
    lines[..end].map(line => "{line}\n").join("")
  })
}

test "any answers give the previews, the file and the next run that a plain model says" (
  moves: Moves,
) with scenarios {
  var statuses = List.filled(4, walkthrough.Status.waiting)
  var answers = "", edits = List<Text>(), previews = List<Text>(), markings = List<Text>()
  var saved = List<Text>(), marked = List<Text>()
  for move in moves {
    at = statuses.find(:waiting) else break
    match move {
      :skip => {
        answers.add("s ")
        statuses[at] = :skipped
      }
      :blocker => {
        answers.add("b ")
        statuses[at] = :blocker
        marked.push(grid.blocker(at))
      }
      :everywhere => {
        answers.add("e ")
        alike = [at % 2, at % 2 + 2].filter(index => statuses[index] is :waiting | :skipped)
        for index in alike { statuses[index] = :blocker }
        marked += alike.map(index => grid.blocker(index))
        markings.push(grid.listing(alike))
      }
      :write(rule, is_wanted) => {
        covered = grid.all.filter(index => rule.covers(index) and statuses[index] != :hidden)
        edits.push(rule.text())
        previews.push(grid.listing(covered))
        is_allowed = covered.has(at) and covered.all(index => statuses[index] != :blocker)

        // A refused rule doesn't take "accept" for an answer, so that's asked again.
        answers.add(if not is_wanted { "r d " } else if is_allowed { "r a " } else { "r a d " })
        if is_wanted and is_allowed {
          saved.push(rule.text())
          for index in covered { statuses[index] = :hidden }
        }
      }
    }
  }

  saved += marked
  hidden = statuses.count(status => status is :hidden)
  totals = "Summary: 4 groups = {hidden} hidden + {4 - hidden} shown\n"
  with_tool(() => {
    write_file("log", grid.log())
    plan_edits(edits)
    printed = answer(answers)
    expect lists_in(printed, "would hide ") == previews and printed.contains(totals)
    expect lists_in(printed, "Marked ") == markings
    expect read_file(".triage-ignore") == if saved.is_empty() { none } else { saved.join("\n") }

    // Marking all that the next run shows has its summary list them.
    shown = grid.all.filter(index => statuses[index] != :hidden)
    asked = shown.size - marked.size
    ending = if asked == 0 {
      ""
    } else {
      "Saved {asked.with_noun("blocker", "blockers")} to .triage-ignore\n"
    }

    expect (answer("b b b b").cut_text("Blockers:\n").1 else "") == grid.listing(shown) + ending
  })
}

// What the rules file should hold.
type Project { rules: List<GridRule> = [], blockers: List<Int> = [], paragraphs: List<Text> = [] }

fn Project.add_rule(edit self, rule: GridRule) {
  @rules.push(rule)
  @paragraphs.push(rule.text())
}

fn Project.is_matched(self, group: Int) -> Bool { @rules.any(rule => rule.covers(group)) }

fn Project.is_open(self, group: Int) -> Bool { not @blockers.has(group) and not @is_matched(group) }

// Returns the answers and the editor's texts that make the moves in a build with these groups.
fn Project.walk(edit self, built: [Int], moves: [Move]) -> (Text, List<Text>) {
  var answers = "", edits = List<Text>(), skipped = List<Int>(), marked = List<Text>()
  for move in moves {
    at = built.first_where(group => @is_open(group) and not skipped.has(group)) else break
    match move {
      :skip => {
        answers.add("s\n")
        skipped.push(at)
      }
      :blocker => {
        answers.add("b\n")
        @blockers.push(at)
        marked.push(grid.blocker(at))
      }
      :everywhere => {
        answers.add("e\n")
        alike = built.filter(group => grid.message(group) == grid.message(at) and @is_open(group))
        @blockers += alike
        marked += alike.map(group => grid.blocker(group))
      }
      :write(rule, is_wanted) => {
        edits.push(rule.text())
        is_allowed = rule.covers(at) and not @blockers.any(group => rule.covers(group))
        answers.add(
          if not is_wanted { "r\nd\n" } else if is_allowed { "r\na\n" } else { "r\na\nd\n" }
        )
        if is_wanted and is_allowed { @add_rule(rule) }
      }
    }
  }

  @paragraphs += marked
  (answers, edits)
}

fn Project.warning(self, built: [Int]) -> Text {
  matched = @blockers.filter(group => @is_matched(group))
  if matched.is_empty() { return "" }
  conflict_warning
    + built.filter(group => matched.has(group)).map(group => grid.listed(group, 1)).join("")
    + grid.absent_listing(matched.filter(group => not built.has(group)))
}

// Returns a check's exit code, and what it prints after the word "Shown:".
fn Project.verdict(self, built: [Int]) -> (Int, Text) {
  blockers = built.filter(group => @blockers.has(group))
  open = built.filter(group => @is_open(group))
  var text =
    " {blockers.size.with_noun("blocker", "blockers")}, 0 skipped, {open.size} not reached\n"
  for (heading, listed) in [("Blockers:\n", blockers), ("Not reached:\n", open)] {
    if not listed.is_empty() { text.add(heading) }
    for group in listed {
      text.add("{grid.listed(group, 1)}    {grid.log_line(group)}")
    }
  }

  absent = @blockers.filter(group => not built.has(group))
  if not absent.is_empty() { text.add("Not in this log:\n{grid.absent_listing(absent)}") }
  (if blockers.is_empty() and open.is_empty() { 0 } else { 1 }, text)
}

// Before a build's walkthrough, a merge may add a rule, and a blocker's lines may be deleted.
data Build {
  first: GridGroup,
  others: List<GridGroup>,
  merged: GridRule?,
  released: GridGroup?,
  moves: Moves,
}

type Builds = List<Build> where it.size <= 5

test "any builds, answers and edits give the file and the check that a plain model says" (
  builds: Builds,
) with scenarios {
  with_tool(() => {
    var project = Project {}
    for build in builds {
      var built: List<Int> = [build.first]
      for group in build.others { built.push_unique(group) }
      write_file("log", built.map(group => grid.log_line(group)).join(""))
      if build.merged is some(rule) { project.add_rule(rule) }
      if build.released is some(group) {
        project.blockers.retain(each => each != group)
        project.paragraphs.retain(each => each != grid.blocker(group))
      }

      write_file(".triage-ignore", project.paragraphs.join("\n"))
      (answers, edits) = project.walk(built, build.moves)
      plan_edits(edits)
      walked = run_command("log", input: answers)
      expect walked.exit_code == 0 and walked.stderr == project.warning(built)

      checked = run_command("log --check", input: answers)
      (exit_code, ending) = project.verdict(built)
      expect checked.exit_code == exit_code and checked.stdout.cut_text("Shown:").1 == ending
      expect checked.stderr == project.warning(built)
      expect read_file(".triage-ignore") == project.paragraphs.join("\n")
    }
  })
}

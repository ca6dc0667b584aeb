// The conversation with the developer, one group at a time.
import ./ask
import ./choices { Choice }
import ./editor
import ./report
import ./rules { Rule }
import ./rules_file
import ./walkthrough { Walkthrough }

table Action | meaning: Str {
  skip       | "leave it shown"
  blocker    | "keep rules from hiding it"
  everywhere | "mark it as a blocker in every file"
  rule       | "write an ignore rule in your editor"
  quit       | "stop here"
}

table Verdict | meaning: Str {
  accept      | "hide these groups, and save the rule at the end"
  revise      | "open the rule in your editor again"
  discard     | "go back to the group"
}

spec fn is_on_screen(walk: Walkthrough) -> Bool {
  last report.current_group(then) returned text and then == walk and ask.show(text) returned _
}

// Steps through the groups until there are no more, or the developer stops.
pub fn run(edit walk: Walkthrough) {
  // Each decision is about the latest group that was printed.
  claim before Walkthrough.skip(now) { is_on_screen(now) }
  claim before Walkthrough.mark_blocker(now) { is_on_screen(now) }
  claim before Walkthrough.mark_everywhere(now) { is_on_screen(now) }
  claim before Walkthrough.accept(now, _) { is_on_screen(now) }

  // The rule that's accepted is the latest that was previewed, and nothing has been decided since.
  claim before Walkthrough.accept(now, rule) {
    last report.trial(then, tried) returned preview
      and then == now
      and tried == rule
      and ask.show(preview) returned _
  }

  ask.show(report.introduction(walk))
  while not walk.is_finished() {
    ask.show(report.current_group(walk))
    decide(edit walk) catch ask.Stopped(_) { return }
  }
}

fn decide(edit walk: Walkthrough) {
  require not walk.is_finished()

  // What `everywhere` marked is listed, and nothing else is listed as marked.
  claim after Walkthrough.mark_everywhere(_) returned marked {
    any report.marking(listed) returned text { listed == marked and ask.show(text) called }
  }

  claim before report.marking(listed) {
    last Walkthrough.mark_everywhere(_) returned marked and listed == marked
  }

  choices = Action.all.map(action => Choice { word: action.name, meaning: action.meaning })
  match Action.all[ask.choose("What now?", choices)] {
    :skip => walk.skip()
    :blocker => walk.mark_blocker()
    :everywhere => ask.show(report.marking(walk.mark_everywhere()))
    :rule => write_rule(edit walk)
    :quit => fail ask.Stopped {}
  }
}

// Returns when a rule for the group on screen has been accepted, or the developer gives up on it.
fn write_rule(edit walk: Walkthrough) {
  require not walk.is_finished()

  var draft = report.draft(walk)
  loop {
    draft = editor.revise(draft) else return
    acceptable = try_draft(walk, draft)
    offered: [Verdict] = if acceptable is none { [:revise, :discard] } else { Verdict.all }
    choices = offered.map(verdict => Choice { word: verdict.name, meaning: verdict.meaning })
    match offered[ask.choose("And this rule?", choices)] {
      :accept => return walk.accept(acceptable else panic("accept is only offered for a rule"))
      :revise => {}
      :discard => return
    }
  }
}

// Prints what the draft's rule would hide, or what's wrong with it. Returns it if it's acceptable.
fn try_draft(walk: Walkthrough, draft: Str) -> Rule? {
  require not walk.is_finished()
  claim if succeeds and result is some(rule) { walk.allows(rule) and rule.can_be_written() }

  // It isn't turned down for any other reason.
  claim every rule: Rule {
    if succeeds and rules_file.spells(draft, [:rule(rule)]) and walk.allows(rule) { result == rule }
  }

  written = rules_file.parse(draft, takes_blockers: false) catch e {
    ask.show("Refused: {e.explanation()}")
    return none
  }

  [:rule(rule)] = written else {
    ask.show("Refused: expected one rule, but found {written.size}.")
    return none
  }

  ask.show(report.trial(walk, rule))
  if walk.refusal(rule) is none { rule } else { none }
}

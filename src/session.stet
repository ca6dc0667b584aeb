// The conversation with the developer, one group at a time.
import ./ask { Choice }
import ./report
import ./walkthrough { Walkthrough }

table Action | meaning: Str {
  skip       | "leave it shown"
  blocker    | "keep rules from hiding it"
  quit       | "stop here"
}

// Steps through the groups until there are no more, or the developer stops.
pub fn run(edit walk: Walkthrough) {
  Console.print(report.introduction(walk))
  while not walk.is_finished() {
    Console.print(report.current_group(walk))
    decide(edit walk) catch ask.Stopped(_) { return }
  }
}

fn decide(edit walk: Walkthrough) {
  choices = Action.all.map(action => Choice { word: action.name, meaning: action.meaning })
  match Action.all[ask.choose("What now?", choices)] {
    :skip => walk.skip()
    :blocker => walk.mark_blocker()
    :quit => fail ask.Stopped {}
  }
}

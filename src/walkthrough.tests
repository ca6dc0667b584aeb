import ./build_log
import ./runs/grid { GridRule }

const log = """
  a.c:1: error: 'x' is wrong
  a.c:2: error: 'y' is wrong
  b.c:1: error: 'x' is wrong
  b.c:2: error: 'y' is wrong
  """

fn start(loaded: Loaded = Loaded {}) -> Walkthrough {
  Walkthrough(groups.merge(build_log.messages(log)), loaded)
}

fn Walkthrough.statuses(self) -> List<Status> { @entries.map(entry => entry.status) }

fn rule_for(file: Str, name: Str) -> Rule { Rule { file, code: "", message: "'{name}' is wrong" } }

fn blocker_for(file: Str, name: Str) -> Signature {
  Signature { file, code: "", message: "'{name}' is wrong" }
}

expect Walkthrough([], Loaded {}).is_finished()

test "an earlier run's rule hides groups before they can be marked" {
  walk = start(Loaded { rules: [rule_for("a.c", "*")] })
  expect walk.statuses() == [:hidden, :hidden, :waiting, :waiting]
  expect walk.current().signature.file == "b.c"
}

test "a saved blocker isn't asked about, and wins over a rule, which still hides other groups" {
  blockers = [blocker_for("c.c", "x"), blocker_for("a.c", "x"), blocker_for("b.c", "?")]
  walk = start(Loaded { rules: [rule_for("a.c", "*")], blockers })
  expect walk.statuses() == [:blocker, :hidden, :waiting, :waiting]
  expect walk.position == 2
  expect walk.absent(blockers) == [blockers[0], blockers[2]]
}

test "a rule hides skipped groups as well as later ones" {
  var walk = start()
  walk.skip()
  walk.skip()
  walk.accept(rule_for("*", "x"))
  expect walk.statuses() == [:hidden, :skipped, :hidden, :waiting]
  expect walk.totals()
    == Totals { all: 4, hidden: 2, shown: 2, blockers: 0, skipped: 1, waiting: 1 }
}

test "the suggestion is narrowed if it would hide a blocker" {
  var walk = start()
  expect walk.suggestion() == rule_for("a.c", "*")
  walk.mark_blocker()
  expect walk.refusal(rule_for("a.c", "*")) == :hides_blocker
  expect walk.suggestion() == rule_for("a.c", "y")
}

test "a saved blocker narrows the suggestion too, in this log or not" {
  walk = start(Loaded { blockers: [blocker_for("a.c", each("y", "gone"))] })
  expect walk.refusal(rule_for("a.c", "*")) == :hides_blocker
  expect walk.suggestion() == rule_for("a.c", "x")
}

test "everywhere marks a skipped group too, after the blockers that were marked before" {
  var walk = start()
  walk.skip()
  walk.mark_blocker()
  expect walk.mark_everywhere() == [walk.entries[0], walk.entries[2]]
  expect walk.statuses() == [:blocker, :blocker, :blocker, :waiting]
  expect walk.marked == [blocker_for("a.c", "y"), blocker_for("a.c", "x"), blocker_for("b.c", "x")]
  expect walk.position == 3
}

// The log's groups are numbered as the grid's are, with b.c for its second place.
type Step = skip | blocker | everywhere | write(GridRule)

// This group is in a.c, but about a name that the log doesn't have.
const gone = blocker_for("a.c", "gone")

test "any decisions end as a plain model says" (steps: List<Step>, is_loaded: [Bool; 5]) {
  known = start().entries.map(entry => entry.group.signature) + [gone]
  blockers = [0, 1, 2, 3, 4].filter(index => is_loaded[index]).map(index => known[index])
  var walk = start(Loaded { blockers })
  var model = List.filled_by(4, index => if is_loaded[index] { Status.blocker } else { :waiting })
  var marked = List<Signature>()
  for step in steps {
    at = model.find(:waiting) else break
    match step {
      :skip => {
        walk.skip()
        model[at] = :skipped
      }
      :blocker => {
        walk.mark_blocker()
        model[at] = :blocker
        marked.push(known[at])
      }
      :everywhere => {
        alike = [at % 2, at % 2 + 2].filter(index => model[index] is :waiting | :skipped)
        signatures = alike.map(index => known[index])
        expect walk.mark_everywhere().map(entry => entry.group.signature) == signatures
        for index in alike { model[index] = :blocker }
        marked += signatures
      }
      :write(picked) => {
        rule = rule_for(["a.c", "b.c", "*"][Int(picked.place)], ["x", "y", "*"][Int(picked.name)])
        covered = grid.all.filter(index => picked.covers(index))
        hides_blocker = covered.any(index => model[index] == :blocker)
          or (is_loaded[4] and picked.place.covers(0) and picked.name is :both)
        is_allowed = covered.has(at) and not hides_blocker
        expect (walk.refusal(rule) is none) == is_allowed
        expect walk.refusal(walk.suggestion()) is none
        if is_allowed {
          walk.accept(rule)
          for index in covered { model[index] = :hidden }
        }
      }
    }

    expect walk.statuses() == model and walk.marked == marked
    expect walk.is_finished() == not model.has(:waiting)
  }
}

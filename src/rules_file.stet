// The file of saved rules. People edit it too, so it's only ever added to.
import io
import ./rules { Rule }
import ./walkthrough { Walkthrough }

pub fn load(path: Path) -> List<Rule> {
  rules.parse(io.read_text(path) catch io.Error { reason: :missing, .. } { "" })
}

// Takes the walkthrough and not a list of rules, since its type vouches for those that it accepted.
pub fn save(path: Path, walk: Walkthrough) {
  claim if walk.accepted.is_empty() { io.update never called }

  if walk.accepted.is_empty() { return }
  io.update(path, contents => rules.append(contents else [], walk.accepted.map(each => each.rule)))
}

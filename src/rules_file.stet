// The file of saved rules. People edit it too, so it's only ever added to.
import io
import ./rules { Rule }
import ./walkthrough { Walkthrough }

pub fn load(path: Path) -> List<Rule> {
  rules.parse(io.read_text(path) catch io.Error { reason: :missing, .. } { "" })
}

// Takes the walkthrough and not a list of rules, since its type vouches for those that it accepted.
pub fn save(path: Path, walk: Walkthrough) {
  claim if walk.accepted.is_empty() { io.update never called }

  if walk.accepted.is_empty() { return }
  io.update(path, contents => with_rules(contents else [], walk.accepted.map(each => each.rule)))
}

fn with_rules(contents: [u8], added: [Rule]) -> List<u8> {
  claim result.starts_with(contents)

  // A blank line comes before each rule, and the file's last line may be unfinished.
  gap = if contents.is_empty() { "" } else if contents.ends_with("\n") { "\n" } else { "\n\n" }
  paragraphs = added.map(rule => "{rule.lines().join("\n")}\n")
  contents + concat([gap, paragraphs.join("\n")])
}

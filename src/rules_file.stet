// The file of saved rules and blockers. People edit it too, so it's only ever added to.
import io
import ./rules { Item, Saved }
import ./walkthrough { Walkthrough }

pub fn load(path: Path) -> Saved {
  Saved.of(rules.parse(io.read_text(path) catch io.Error { reason: :missing, .. } { "" }))
}

// Takes the walkthrough and not a list of rules, since its type vouches for those that it accepted.
pub fn save(path: Path, walk: Walkthrough) {
  claim if walk.accepted.is_empty() { io.update never called }
  claim if succeeds and not walk.accepted.is_empty() { io.update(path: path) returned _ }
  claim never uses files except [io.update]
  claim before io.update(path: updated) { updated == path }

  if walk.accepted.is_empty() { return }
  io.update(path, contents => with_accepted(contents else [], walk))
}

fn with_accepted(contents: [u8], walk: Walkthrough) -> List<u8> {
  // The new file has all that the old one had, and then the accepted rules and no others.
  claim result.starts_with(contents)
  claim every had: List<Item> {
    if rules.spells(contents, had) {
      rules.spells(result, had + walk.accepted.map(each => Item.rule(each.rule)))
    }
  }

  rules.append(contents, walk.accepted.map(each => Item.rule(each.rule)))
}

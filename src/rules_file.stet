// The file of saved rules and blockers. People edit it too, so it's only ever added to.
import io
import ./rules { Item, Saved }
import ./walkthrough { Walkthrough }

pub fn load(path: Path) -> Saved {
  Saved.of(rules.parse(io.read_text(path) catch io.Error { reason: :missing, .. } { "" }))
}

// Takes the walkthrough and not a list of rules, since its type vouches for those that it accepted.
pub fn save(path: Path, walk: Walkthrough) {
  spec has_news = not walk.accepted.is_empty() or not walk.marked.is_empty()
  claim if not has_news { io.update never called }
  claim if succeeds and has_news { io.update(path: path) returned _ }
  claim never uses files except [io.update]
  claim before io.update(path: updated) { updated == path }

  if walk.accepted.is_empty() and walk.marked.is_empty() { return }
  io.update(path, contents => with_additions(contents else [], walk))
}

fn with_additions(contents: [u8], walk: Walkthrough) -> List<u8> {
  // The new file has all that the old one had, then the accepted rules, then the marked blockers,
  // and nothing else. That a log's groups can be written is only tested.
  spec new_rules = walk.accepted.map(each => Item.rule(each.rule))
  spec new_blockers = walk.marked.map(blocker => Item.blocker(blocker))
  claim result.starts_with(contents)
  claim every had: List<Item> {
    if rules.spells(contents, had) and every item in new_blockers { item.can_be_written() } {
      rules.spells(result, had + new_rules + new_blockers)
    }
  }

  // No blocker is added twice, or added though it was loaded.
  claim every blocker in walk.marked {
    walk.marked.count(each => each == blocker) == 1 and not walk.earlier.blockers.has(blocker)
  }

  accepted = walk.accepted.map(each => Item.rule(each.rule))
  rules.append(contents, accepted + walk.marked.map(blocker => Item.blocker(blocker)))
}

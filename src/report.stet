// What the developer reads. This module uses no ports.
import ./groups { Group }
import ./walkthrough { Entry, Walkthrough }

pub fn introduction(walk: Walkthrough) -> Text { "Found {amount(walk.entries)}." }

pub fn current_group(walk: Walkthrough) -> Text {
  group = walk.current()
  heading = "Group {(walk.position + 1).with_commas()} of {walk.entries.size.with_commas()}"
  """

    {heading}: {group.count.with_noun(group.severity.name, "{group.severity.name}s")}
      file:    {or_none(group.signature.file)}
      code:    {or_none(group.signature.code)}
      message: {group.signature.message}
      first:   {group.example}
    """
}

pub fn summary(walk: Walkthrough) -> Text {
  totals = walk.totals()
  (hidden, shown) = (totals.hidden.with_commas(), totals.shown.with_commas())
  (skipped, waiting) = (totals.skipped.with_commas(), totals.waiting.with_commas())
  marked = totals.blockers.with_noun("blocker", "blockers")
  var lines: List<Text> = [
    "",
    "Summary: {groups_text(totals.all)} = {hidden} hidden + {shown} shown",
    "Shown: {marked}, {skipped} skipped, {waiting} not reached",
  ]
  blockers = walk.entries.filter(entry => entry.status is :blocker)
  if not blockers.is_empty() { lines += ["Blockers:"] + listing(blockers) }
  lines.join("\n")
}

fn listing(entries: [Entry]) -> List<Text> { entries.map(entry => "  {one_line(entry.group)}") }

fn one_line(group: Group) -> Text {
  signature = group.signature
  file = if signature.file.is_empty() { "" } else { "{signature.file}: " }
  code = if signature.code.is_empty() { "" } else { " [{signature.code}]" }
  "{group.count.with_commas()} x {file}{group.severity.name}: {signature.message}{code}"
}

fn amount(entries: [Entry]) -> Text {
  messages = entries.sum(entry => entry.group.count)
  "{groups_text(entries.size)} ({messages.with_noun("message", "messages")})"
}

fn groups_text(count: Int) -> Text { count.with_noun("group", "groups") }

fn or_none(field: Str) -> Str {
  if field.is_empty() { "(none)" } else { field }
}

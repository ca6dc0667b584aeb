// What the developer reads. This module uses no ports.
import printf
import ./groups { Group, Signature }
import ./rules { Loaded, Rule }
import ./rules_file { Item }
import ./walkthrough { Entry, Walkthrough }

// Without this warning, a log that wasn't understood would look like a clean build's.
pub fn no_messages(log_name: Str) -> Text {
  "no messages found in {log_name}: it may lack standard error, or be in a form that isn't read"
}

pub fn introduction(walk: Walkthrough) -> Text {
  var text = "Found {amount(walk.entries)}."
  if not walk.loaded.rules.is_empty() {
    text += " Saved rules hide {amount(walk.entries.filter(entry => entry.status is :hidden))}."
  }

  if not walk.loaded.blockers.is_empty() {
    absent = walk.absent(walk.loaded.blockers).size
    here = (walk.loaded.blockers.size - absent).with_commas()
    text += "\nSaved blockers: {here} in this log, {absent.with_commas()} not in this log."
  }

  text
}

pub fn current_group(walk: Walkthrough) -> Text {
  require not walk.is_finished()

  // The count and the fields on screen are those that a rule is tested against.
  spec on_screen = walk.entries[walk.position].group
  claim result.contains(": " + counted(on_screen.count, on_screen.severity.name) + "\n")
  claim result.contains("file:    " + or_none(on_screen.signature.file) + "\n")
  claim result.contains("code:    " + or_none(on_screen.signature.code) + "\n")
  claim result.contains("message: " + on_screen.signature.message + "\n")

  group = walk.current()
  heading = "Group {(walk.position + 1).with_commas()} of {walk.entries.size.with_commas()}"
  """

    {heading}: {group.count.with_noun(group.severity.name, "{group.severity.name}s")}
      file:    {or_none(group.signature.file)}
      code:    {or_none(group.signature.code)}
      message: {group.signature.message}
      first:   {group.example}
    """
}

// Lists the groups that one answer marked as blockers.
pub fn marking(entries: [Entry]) -> Text {
  claim result == "\nMarked " + amount(entries) + ":\n" + listing(entries).join("\n")

  "\nMarked {amount(entries)}:\n{listing(entries).join("\n")}"
}

// The text that the editor opens with. The rule comes first, where the cursor starts.
pub fn draft(walk: Walkthrough) -> Text {
  """
    {Item.rule(walk.suggestion()).lines().join("\n")}

    # This rule has to match the group on screen:
    #   {one_line(walk.current())}
    # Each pattern has to match all of its field. * matches any text, ? matches one
    # character, and \\ makes the next character literal. <n> is how numbers appear
    # in a group's message. You'll see what it hides before you accept it.

    """
}

// Shows a rule, what it would hide, and why it can't be accepted, if it can't.
pub fn trial(walk: Walkthrough, rule: Rule) -> Text {
  // It ends with the numbers of groups and messages that accepting the rule hides, and then a line
  // for each of those groups and for no other.
  spec to_hide = walk.would_hide(rule)
  claim if walk.allows(rule) {
    result.ends_with("\nwould hide " + amount(to_hide) + ":\n" + listing(to_hide).join("\n"))
  }

  matched = walk.would_hide(rule)
  var lines = ["", "The rule"] + rule_listing(rule)
  lines.push("would hide {amount(matched)}{if matched.is_empty() { "." } else { ":" }}")
  lines += listing(matched)
  match walk.refusal(rule) {
    some(:misses_current) => lines.push("Refused: it doesn't match the group on screen.")
    some(:hides_blocker) => {
      lines.push("Refused: it would hide these blockers:")
      lines += listing(matched.filter(entry => entry.status is :blocker))
      lines += absent_listing(walk.absent(walk.loaded.blockers.filter(each => rule.matches(each))))
    }
    none => {}
  }

  lines.join("\n")
}

// What a walkthrough ends with.
pub fn summary(walk: Walkthrough) -> Text {
  claim result.starts_with(equation(walk))

  blockers = walk.entries.filter(entry => entry.status is :blocker)
  new_rules = walk.accepted.map(each => section("New rule:", rule_listing(each.rule)))
  totals(walk) + section("Blockers:", listing(blockers)) + absent_section(walk) + new_rules.join("")
}

// A check has printed no groups before this, so it lists all that are shown, with their first
// lines.
pub fn check_summary(walk: Walkthrough) -> Text {
  claim result.starts_with(equation(walk))

  blockers = walk.entries.filter(entry => entry.status is :blocker)
  waiting = walk.entries.filter(entry => entry.status is :waiting)
  totals(walk)
    + section("Blockers:", listing_with_examples(blockers))
    + section("Not reached:", listing_with_examples(waiting))
    + absent_section(walk)
}

// A summary's first line has the true numbers of groups, and they add up.
pub spec fn equation(walk: Walkthrough) -> [u8] {
  hidden_count = walk.entries.count(entry => entry.status is :hidden)
  "\nSummary: "
    + counted(walk.entries.size, "group")
    + " = "
    + decimal_with_commas(hidden_count)
    + " hidden + "
    + decimal_with_commas(walk.entries.size - hidden_count)
    + " shown\n"
}

fn totals(walk: Walkthrough) -> Text {
  claim result.starts_with(equation(walk))

  counts = walk.totals()
  (hidden, shown) = (counts.hidden.with_commas(), counts.shown.with_commas())
  blockers = counts.blockers.with_noun("blocker", "blockers")
  (skipped, waiting) = (counts.skipped.with_commas(), counts.waiting.with_commas())
  """

    Summary: {groups_text(counts.all)} = {hidden} hidden + {shown} shown
    Shown: {blockers}, {skipped} skipped, {waiting} not reached
    """
}

fn absent_section(walk: Walkthrough) -> Text {
  section("Not in this log:", absent_listing(walk.absent(walk.loaded.blockers)))
}

// A section begins on a new line, and is left out if it has no lines.
fn section(heading: Str, lines: [Text]) -> Text {
  if lines.is_empty() { "" } else { "\n{heading}\n{lines.join("\n")}" }
}

// What follows the summary once the file is saved.
pub fn saved_counts(walk: Walkthrough, file_name: Str) -> Text {
  saved_line(walk.accepted.size, "rule", file_name)
    + saved_line(walk.marked.size, "blocker", file_name)
}

fn saved_line(count: Int, noun: Str, file_name: Str) -> Text {
  if count == 0 { "" } else { "\nSaved {count.with_noun(noun, "{noun}s")} to {file_name}" }
}

pub fn unsaved(walk: Walkthrough, reason: Str) -> Text {
  lost = if walk.marked.is_empty() { "rules" } else { "rules and blockers" }
  "the new {lost} may not have been saved: {reason}"
}

// Returns a warning if any of the saved rules matches a saved blocker, in this log or not.
pub fn conflicts(walk: Walkthrough, loaded: Loaded) -> Text? {
  claim (result is none) == every blocker in loaded.blockers {
    every rule in loaded.rules { not rule.matches(blocker) }
  }

  matched = loaded.blockers.filter(blocker => loaded.rules.any(rule => rule.matches(blocker)))
  if matched.is_empty() { return none }

  signatures = Set.of(matched)
  here = walk.entries.filter(entry => signatures.has(entry.group.signature))
  lines = listing(here) + absent_listing(walk.absent(matched))
  "a rule matches these blockers:\n{lines.join("\n")}"
}

fn rule_listing(rule: Rule) -> List<Text> {
  Item.rule(rule).lines().map(line => "  {printf.replace_control_chars(line)}")
}

fn listing(entries: [Entry]) -> List<Text> {
  claim result.size == entries.size
  claim every index, entry in entries { result[index] == "  " + one_line(entry.group) }

  entries.map(entry => "  {one_line(entry.group)}")
}

fn listing_with_examples(entries: [Entry]) -> List<Text> {
  entries.map(entry => "  {one_line(entry.group)}\n    {entry.group.example}")
}

// Unlike a log's messages, what's read from the rules file may still have control characters.
fn absent_listing(blockers: [Signature]) -> List<Text> {
  blockers.map(blocker => "  {printf.replace_control_chars(described(blocker, label: ""))}")
}

fn one_line(group: Group) -> Text {
  claim result.starts_with(decimal_with_commas(group.count) + " x " + group.signature.file)
  claim result.contains(group.signature.message) and result.contains(group.signature.code)

  "{group.count.with_commas()} x {described(group.signature, label: "{group.severity.name}: ")}"
}

fn described(signature: Signature, label: Str) -> Text {
  file = if signature.file.is_empty() { "" } else { "{signature.file}: " }
  code = if signature.code.is_empty() { "" } else { " [{signature.code}]" }
  "{file}{label}{signature.message}{code}"
}

fn amount(entries: [Entry]) -> Text {
  claim result
    == counted(entries.size, "group")
      + " ("
      + counted(entries.sum(entry => entry.group.count), "message")
      + ")"

  messages = entries.sum(entry => entry.group.count)
  "{groups_text(entries.size)} ({messages.with_noun("message", "messages")})"
}

spec fn counted(count: Int, noun: [u8]) -> [u8] {
  decimal_with_commas(count) + " " + noun + if count == 1 { "" } else { "s" }
}

fn groups_text(count: Int) -> Text { count.with_noun("group", "groups") }

fn or_none(field: Str) -> Str {
  claim field.is_empty() or result == field

  if field.is_empty() { "(none)" } else { field }
}

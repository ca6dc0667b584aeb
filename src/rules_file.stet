// The file of saved rules and blockers, and its format, which the editor's draft has too. People
// edit the file, so it's only ever added to.
import io
import ./groups { Signature }
import ./rules { Loaded, Rule, is_one_line }
import ./walkthrough { Walkthrough }

part proofs/rules_file

// What three lines of the rules file spell. A blocker is one group's exact fields.
pub type Item = rule(Rule) | blocker(Signature)

// The next line should have begun with `field`.
pub data SyntaxError { line_number: Int, field: Text }

pub fn SyntaxError.explanation(self) -> Text { "line {@line_number}: expected \"{@field}:\"" }

const rule_fields = ["file", "code", "message"]
const blocker_fields = ["blocker-file", "blocker-code", "blocker-message"]

// The field that an item's line begins with, for both reading and writing.
fn field_at(is_blocker: Bool, place: Size) -> Str {
  if is_blocker { blocker_fields[place] } else { rule_fields[place] }
}

// ## The format, as claims define it

// The text has just these items, in this order, as README.md defines the format.
pub spec fn spells(text: [u8], items: [Item]) -> Bool { are_lines_of(content_of(text), items) }

// The lines that aren't blank or comments. A byte-order mark may come first, or two of them.
pub spec fn content_of(text: [u8]) -> [[u8]] {
  without_comments(without_mark(without_mark(text)).line_list())
}

pub spec fn without_mark(text: [u8]) -> [u8] {
  if text.starts_with("\u{feff}") { text[3..] } else { text }
}

pub spec fn without_comments(lines: [[u8]]) -> [[u8]] {
  lines.map(line => line.trim()).filter(line => is_content(line))
}

pub spec fn is_content(line: [u8]) -> Bool {
  not line.starts_with("#") and not every char in utf8_chars(line) { is_blank_char(char) }
}

pub spec fn are_lines_of(lines: [[u8]], items: [Item]) -> Bool {
  lines.size == 3 * items.size and every index, item in items {
    item.is_given_by(lines[3 * index], lines[3 * index + 1], lines[3 * index + 2])
  }
}

pub spec fn Item.is_given_by(self, first: [u8], second: [u8], third: [u8]) -> Bool {
  match self {
    :rule(rule) => gives(first, "file:", rule.file)
      and gives(second, "code:", rule.code)
      and gives(third, "message:", rule.message)
    :blocker(blocker) => gives(first, "blocker-file:", blocker.file)
      and gives(second, "blocker-code:", blocker.code)
      and gives(third, "blocker-message:", blocker.message)
  }
}

pub spec fn gives(line: [u8], label: [u8], pattern: [u8]) -> Bool {
  line.starts_with(label) and line[label.size..].trim() == pattern
}

pub spec fn Item.can_be_written(self) -> Bool {
  match self {
    :rule(rule) => rule.can_be_written()
    :blocker(blocker) =>
      is_one_line(blocker.file) and is_one_line(blocker.code) and is_one_line(blocker.message)
  }
}

// ## Reading

// Reads any number of rules and blockers. All three fields are required, so that deleting a line by
// mistake can't widen a rule. Blank lines and lines that begin with # are skipped.
pub fn parse(text: Str, takes_blockers: Bool = true) -> List<Item> {
  claim if succeeds {
    spells(text, result) and every item in result {
      item.can_be_written() and (takes_blockers or item is :rule(_))
    }
  }

  claim every items: List<Item> {
    if spells(text, items) and (takes_blockers or every item in items { item is :rule(_) }) {
      succeeds and result == items
    }
  }

  var found = List<Item>(), values = List<Text>(), is_blocker = false
  lines = text.trim_prefix("\u{feff}").lines()
  proof lines_drop_mark(text.trim_prefix("\u{feff}"))
  prove without_comments(lines) == content_of(text)
  for index, untrimmed in lines {
    invariant is_partly_read(without_comments(lines[..index]), found, is_blocker, values)
    invariant every value in values { is_one_line(value) }
    invariant values.is_empty()
      or is_blocker == (takes_blockers and begins_blocker(content_of(text), 3 * found.size))

    line = untrimmed.trim()
    spec before = without_comments(lines[..index])
    proof one_more_line(lines, index)
    prove is_content(line) == not (line.is_blank() or line.starts_with("#"))
    if line.is_blank() or line.starts_with("#") { continue }
    if values.is_empty() { is_blocker = takes_blockers and line.starts_with("blocker-") }
    field = field_at(is_blocker, values.size)
    prove "{field}:" == label_at(is_blocker, values.size)
    proof labels_take_turns(content_of(text), before.size)
    prove before.size % 3 == values.size and before.size / 3 == found.size
    prove is_blocker == (takes_blockers and begins_blocker(content_of(text), 3 * found.size))
    value = line.strip_prefix("{field}:") else fail SyntaxError { line_number: index + 1, field }
    proof trimmed_is_one_line(value)
    prove gives(line, label_at(is_blocker, values.size), value.trim())
    values.push(value.trim())
    if values is [file, code, message] {
      found.push(
        if is_blocker {
          :blocker(Signature { file, code, message })
        } else {
          :rule(Rule { file, code, message })
        }
      )

      values.clear()
    }
  }

  if not values.is_empty() {
    fail SyntaxError { line_number: lines.size + 1, field: field_at(is_blocker, values.size) }
  }

  found
}

// ## Writing

// Returns the contents of a rules file, with more items at its end.
pub fn append(contents: [u8], added: [Item]) -> List<u8> {
  claim result.starts_with(contents)

  // The file reads back as the items that it had, and then the added ones.
  spec is_writable = every item in added { item.can_be_written() }
  claim if is_utf8(contents) { is_utf8(result) }
  claim every had: List<Item> {
    if is_writable and spells(contents, had) { spells(result, had + added) }
  }

  // A blank line comes before each item, and the file's last line may be unfinished.
  gap = if contents.is_empty() { "" } else if contents.ends_with("\n") { "\n" } else { "\n\n" }
  paragraphs = added.map(item => item.paragraph())
  addition = paragraphs.join("\n")
  proof if is_writable {
    paragraphs_read_back(paragraphs, added)
    addition_follows(contents, gap, addition)
  }

  contents + concat([gap, addition])
}

fn Item.paragraph(self) -> Text {
  claim if @can_be_written() { is_paragraph_of(result, self) }

  lines = @lines()
  proof if @can_be_written() { item_reads_back(self, lines[0], lines[1], lines[2]) }
  "{lines.join("\n")}\n"
}

pub fn Item.lines(self) -> List<Text> {
  match self {
    :rule(Rule { file, code, message }) => labeled_lines(false, file, code, message)
    :blocker(Signature { file, code, message }) => labeled_lines(true, file, code, message)
  }
}

// An empty field reads back the same with or without a space after its label. Only a rule's file
// and message get one, which is kept so that screens and saved files stay the same to the byte.
fn labeled_lines(is_blocker: Bool, file: Str, code: Str, message: Str) -> List<Text> {
  [
    labeled(field_at(is_blocker, 0), file, always_spaced: not is_blocker),
    labeled(field_at(is_blocker, 1), code, always_spaced: false),
    labeled(field_at(is_blocker, 2), message, always_spaced: not is_blocker),
  ]
}

fn labeled(field: Str, value: Str, always_spaced: Bool) -> Text {
  if value.is_empty() and not always_spaced { "{field}:" } else { "{field}: {value}" }
}

// The next run loads the items that the file had, and then exactly the ones that were added.
pub proof fn added_items_read_back(text: Str, added: [Item]) {
  require every item in added { item.can_be_written() }
  claim if parse(text) returns had {
    append(text, added).utf8() is some(written) and parse(written) == had + added
  }
}

// ## Loading and saving

pub data Unreadable { message: Text }

// A missing file is as an empty one.
pub fn load(path: Path) -> Loaded {
  items = parse(io.read_text(path) catch io.Error { reason: :missing, .. } { "" }) catch e {
    message = match e {
      SyntaxError(mistake) => "{path.display()}: {mistake.explanation()}"
      io.Error(failure) => "{failure}"
    }

    fail Unreadable { message }
  }

  sort_out(items)
}

// Sorts the items into rules and blockers. A repeated blocker counts once.
fn sort_out(items: [Item]) -> Loaded {
  claim every rule: Rule { result.rules.has(rule) == items.has(:rule(rule)) }
  claim every blocker: Signature {
    result.blockers.count(each => each == blocker) == Int(items.has(:blocker(blocker)))
  }

  var kept = List<Rule>(), blockers = Set<Signature>()
  for index, item in items {
    invariant every blocker: Signature {
      blockers.has(blocker) == items[..index].has(:blocker(blocker))
    }

    match item {
      :rule(rule) => kept.push(rule)
      :blocker(blocker) => blockers.add(blocker)
    }
  }

  Loaded { rules: kept, blockers: blockers.into_list() }
}

// Takes the walkthrough and not a list of rules, since its type vouches for those that it accepted.
pub fn save(path: Path, walk: Walkthrough) {
  spec has_news = not walk.accepted.is_empty() or not walk.marked.is_empty()
  claim if not has_news { io.update never called }
  claim if succeeds and has_news { io.update(path: path) returned _ }
  claim never uses files except [io.update]
  claim before io.update(path: updated) { updated == path }

  if walk.accepted.is_empty() and walk.marked.is_empty() { return }
  io.update(path, contents => with_additions(contents else [], walk))
}

fn with_additions(contents: [u8], walk: Walkthrough) -> List<u8> {
  // The new file has all that the old one had, then the accepted rules, then the marked blockers,
  // and nothing else. That a log's groups can be written is only tested.
  spec new_rules = walk.accepted.map(each => Item.rule(each.rule))
  spec new_blockers = walk.marked.map(blocker => Item.blocker(blocker))
  claim result.starts_with(contents)
  claim every had: List<Item> {
    if spells(contents, had) and every item in new_blockers { item.can_be_written() } {
      spells(result, had + new_rules + new_blockers)
    }
  }

  // No blocker is added twice, or added though it was loaded.
  claim every blocker in walk.marked {
    walk.marked.count(each => each == blocker) == 1 and not walk.loaded.blockers.has(blocker)
  }

  accepted = walk.accepted.map(each => Item.rule(each.rule))
  append(contents, accepted + walk.marked.map(blocker => Item.blocker(blocker)))
}

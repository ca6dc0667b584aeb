// Lemmas for the claims in rules_file.stet.
part of rules_file

// ## Reading

spec fn label_at(is_blocker: Bool, place: Int) -> [u8] {
  if is_blocker {
    if place == 0 {
      "blocker-file:"
    } else if place == 1 {
      "blocker-code:"
    } else {
      "blocker-message:"
    }
  } else {
    if place == 0 { "file:" } else if place == 1 { "code:" } else { "message:" }
  }
}

// The lines so far are those of the items that were found, and the start of one more.
spec fn is_partly_read(lines: [[u8]], found: [Item], is_blocker: Bool, values: [Text]) -> Bool {
  values.size < 3
    and lines.size == 3 * found.size + values.size
    and are_lines_of(lines[..3 * found.size], found)
    and every place, value in values {
      gives(lines[3 * found.size + place], label_at(is_blocker, place), value)
    }
}

proof fn lines_drop_mark(text: Str) { claim text.lines() == without_mark(text).line_list() }

proof fn one_more_line(lines: [[u8]], index: Int) {
  require 0 <= index < lines.size

  spec line = lines[index].trim()
  spec before = without_comments(lines[..index])
  claim without_comments(lines[..index + 1])
    == if is_content(line) { before + [line] } else { before }
  claim if is_content(line) {
    before.size < without_comments(lines).size and without_comments(lines)[before.size] == line
  }
}

spec fn begins_blocker(lines: [[u8]], at: Int) -> Bool {
  0 <= at < lines.size and lines[at].starts_with("blocker-")
}

proof fn labels_take_turns(lines: [[u8]], at: Int) {
  require 0 <= at < lines.size
  claim every items: List<Item> {
    if are_lines_of(lines, items) {
      (items[at / 3] is :blocker(_)) == begins_blocker(lines, 3 * (at / 3))
        and lines[at].starts_with(label_at(begins_blocker(lines, 3 * (at / 3)), at % 3))
    }
  }
}

proof fn trimmed_is_one_line(text: [u8]) {
  require not text.has('\n')
  claim is_one_line(text.trim())
}

// ## Writing

// Like content_of, for text that isn't at the start of a file.
spec fn content_in(text: [u8]) -> [[u8]] { without_comments(text.line_list()) }

// Beginning with the f of "file" or the b of "blocker" means that it can't be taken for a
// byte-order mark.
spec fn begins_item(text: [u8]) -> Bool { text.size > 0 and (text[0] == 'f' or text[0] == 'b') }

spec fn is_paragraph_of(text: [u8], item: Item) -> Bool {
  begins_item(text) and are_lines_of(content_in(text), [item])
}

proof fn trim_drops_return(line: [u8]) {
  require line.size > 0, line[line.size - 1] == '\r'
  claim line[..line.size - 1].trim() == line.trim()
}

proof fn content_of_first_line(line: [u8], rest: [u8]) {
  require not line.has('\n')
  claim content_in(line) == if is_content(line.trim()) { [line.trim()] } else { [] }
  claim content_in(line + "\n" + rest) == content_in(line) + content_in(rest)

  whole = line + "\n" + rest
  has_return = line.size > 0 and line[line.size - 1] == '\r'
  first = if has_return { line[..line.size - 1] } else { line }
  if has_return { trim_drops_return(line) }
  prove whole.line_list() == [first] + rest.line_list()
  prove line.line_list() == if line.size == 0 { [] } else { [line] }
}

// A line break keeps two texts apart, whatever the first one ends with.
proof fn content_of_both(first: [u8], second: [u8]) {
  decreases first.size
  claim content_in(first + "\n" + second) == content_in(first) + content_in(second)

  if first.find('\n') is some(end) {
    (line, rest) = (first[..end], first[end + 1..])
    content_of_first_line(line, rest)
    content_of_first_line(line, rest + "\n" + second)
    content_of_both(rest, second)
  } else {
    content_of_first_line(first, second)
  }
}

// With an empty value, the space after the label may be left out.
spec fn is_labeled(line: [u8], label: [u8], value: [u8]) -> Bool {
  line == label + " " + value or (value.size == 0 and line == label)
}

proof fn line_reads_back(line: [u8], is_blocker: Bool, place: Int, value: [u8]) {
  spec label = label_at(is_blocker, place)

  require is_one_line(value), is_labeled(line, label, value)

  claim content_in(line) == [line.trim()] and gives(line.trim(), label, value)

  prove line.trim()[0] == label[0]
  prove is_content(line.trim())

  content_of_first_line(line, [])
}

spec fn value_at(item: Item, place: Int) -> [u8] {
  match item {
    :rule(rule) => if place == 0 {
      rule.file
    } else if place == 1 {
      rule.code
    } else {
      rule.message
    }
    :blocker(blocker) => if place == 0 {
      blocker.file
    } else if place == 1 {
      blocker.code
    } else {
      blocker.message
    }
  }
}

proof fn item_reads_back(item: Item, file: [u8], code: [u8], message: [u8]) {
  spec is_blocker = item is :blocker(_)

  require item.can_be_written()
  require is_labeled(file, label_at(is_blocker, 0), value_at(item, 0))
  require is_labeled(code, label_at(is_blocker, 1), value_at(item, 1))
  require is_labeled(message, label_at(is_blocker, 2), value_at(item, 2))

  claim is_paragraph_of(file + "\n" + code + "\n" + message + "\n", item)

  line_reads_back(file, is_blocker, 0, value_at(item, 0))
  line_reads_back(code, is_blocker, 1, value_at(item, 1))
  line_reads_back(message, is_blocker, 2, value_at(item, 2))
  content_of_both(file, code)
  content_of_both(file + "\n" + code, message)
  content_of_both(file + "\n" + code + "\n" + message, [])
}

proof fn paragraphs_read_back(paragraphs: [[u8]], items: [Item]) {
  require paragraphs.size == items.size
  require every index, item in items { is_paragraph_of(paragraphs[index], item) }

  spec text = paragraphs.join("\n")
  claim are_lines_of(content_in(text), items)
  claim if items.size > 0 { begins_item(text) } else { text.size == 0 }

  last = items.size - 1
  if last > 0 {
    earlier = paragraphs[..last].join("\n")
    paragraphs_read_back(paragraphs[..last], items[..last])
    content_of_both(earlier, paragraphs[last])
  }
}

proof fn mark_is_before_break(text: [u8], rest: [u8]) {
  claim without_mark(text + "\n" + rest) == without_mark(text) + "\n" + rest
}

// What's added can't change the file's last line, or be changed by it.
proof fn addition_follows(contents: [u8], gap: [u8], addition: [u8]) {
  require gap == "\n" or gap == "\n\n" or (gap == "" and contents == "")
  require addition.size == 0 or begins_item(addition)
  claim content_of(contents + gap + addition) == content_of(contents) + content_in(addition)

  if gap.size > 0 {
    rest = gap[1..] + addition
    prove contents + gap + addition == contents + "\n" + rest
    mark_is_before_break(without_mark(contents), rest)
    content_of_both(without_mark(without_mark(contents)), rest)
    content_of_both([], addition)
  }
}

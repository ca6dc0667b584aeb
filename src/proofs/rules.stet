// Lemmas for the claims in rules.stet.
part of rules

// ## Reading

spec fn label_at(place: Int) -> [u8] {
  if place == 0 { "file:" } else if place == 1 { "code:" } else { "message:" }
}

// The lines so far are those of the rules that were found, and the start of one more.
spec fn is_partly_read(lines: [[u8]], found: [Rule], values: [Text]) -> Bool {
  values.size < 3
    and lines.size == 3 * found.size + values.size
    and are_lines_of(lines[..3 * found.size], found)
    and every place, value in values {
      gives(lines[3 * found.size + place], label_at(place), value)
    }
}

proof fn lines_drop_mark(text: Str) { claim text.lines() == without_mark(text).line_list() }

proof fn one_more_line(lines: [[u8]], index: Int) {
  require 0 <= index < lines.size

  spec line = lines[index].trim()
  spec before = without_comments(lines[..index])
  claim without_comments(lines[..index + 1])
    == if is_content(line) { before + [line] } else { before }
  claim if is_content(line) {
    before.size < without_comments(lines).size and without_comments(lines)[before.size] == line
  }
}

proof fn labels_take_turns(lines: [[u8]], at: Int) {
  require 0 <= at < lines.size
  claim every rules: List<Rule> {
    if are_lines_of(lines, rules) { lines[at].starts_with(label_at(at % 3)) }
  }
}

proof fn trimmed_is_one_line(text: [u8]) {
  require not text.has('\n')
  claim is_one_line(text.trim())
}

// ## Writing

// Like content_of, for text that isn't at the start of a file.
spec fn content_in(text: [u8]) -> [[u8]] { without_comments(text.line_list()) }

// Beginning with the f of "file" means that it can't be taken for a byte-order mark.
spec fn is_paragraph_of(text: [u8], rule: Rule) -> Bool {
  text.size > 0 and text[0] == 'f' and are_lines_of(content_in(text), [rule])
}

proof fn trim_drops_return(line: [u8]) {
  require line.size > 0, line[line.size - 1] == '\r'
  claim line[..line.size - 1].trim() == line.trim()
}

proof fn content_of_first_line(line: [u8], rest: [u8]) {
  require not line.has('\n')
  claim content_in(line) == if is_content(line.trim()) { [line.trim()] } else { [] }
  claim content_in(line + "\n" + rest) == content_in(line) + content_in(rest)

  whole = line + "\n" + rest
  has_return = line.size > 0 and line[line.size - 1] == '\r'
  first = if has_return { line[..line.size - 1] } else { line }
  if has_return { trim_drops_return(line) }
  prove whole.line_list() == [first] + rest.line_list()
  prove line.line_list() == if line.size == 0 { [] } else { [line] }
}

// A line break keeps two texts apart, whatever the first one ends with.
proof fn content_of_both(first: [u8], second: [u8]) {
  decreases first.size
  claim content_in(first + "\n" + second) == content_in(first) + content_in(second)

  if first.find('\n') is some(end) {
    (line, rest) = (first[..end], first[end + 1..])
    content_of_first_line(line, rest)
    content_of_first_line(line, rest + "\n" + second)
    content_of_both(rest, second)
  } else {
    content_of_first_line(first, second)
  }
}

// The line is a label and a pattern. With an empty pattern, the space between them may be left out.
proof fn line_reads_back(line: [u8], label: [u8], pattern: [u8]) {
  require label == "file:" or label == "code:" or label == "message:"
  require is_one_line(pattern)
  require line == label + " " + pattern or (pattern.size == 0 and line == label)
  claim content_in(line) == [line.trim()] and gives(line.trim(), label, pattern)

  prove line.trim()[0] == label[0]
  prove is_content(line.trim())

  content_of_first_line(line, [])
}

proof fn rule_reads_back(rule: Rule, file: [u8], code: [u8], message: [u8]) {
  require rule.can_be_written()
  require file == "file: " + rule.file, message == "message: " + rule.message
  require code == if rule.code.size == 0 { "code:" } else { "code: " + rule.code }
  claim is_paragraph_of(file + "\n" + code + "\n" + message + "\n", rule)

  line_reads_back(file, "file:", rule.file)
  line_reads_back(code, "code:", rule.code)
  line_reads_back(message, "message:", rule.message)
  content_of_both(file, code)
  content_of_both(file + "\n" + code, message)
  content_of_both(file + "\n" + code + "\n" + message, [])
}

proof fn paragraphs_read_back(paragraphs: [[u8]], rules: [Rule]) {
  require paragraphs.size == rules.size
  require every index, rule in rules { is_paragraph_of(paragraphs[index], rule) }

  spec text = paragraphs.join("\n")
  claim are_lines_of(content_in(text), rules)
  claim if rules.size > 0 { text.size > 0 and text[0] == 'f' } else { text.size == 0 }

  last = rules.size - 1
  if last > 0 {
    earlier = paragraphs[..last].join("\n")
    paragraphs_read_back(paragraphs[..last], rules[..last])
    content_of_both(earlier, paragraphs[last])
  }
}

proof fn mark_is_before_break(text: [u8], rest: [u8]) {
  claim without_mark(text + "\n" + rest) == without_mark(text) + "\n" + rest
}

// What's added can't change the file's last line, or be changed by it.
proof fn addition_follows(contents: [u8], gap: [u8], addition: [u8]) {
  require gap == "\n" or gap == "\n\n" or (gap == "" and contents == "")
  require addition.size == 0 or addition[0] == 'f'
  claim content_of(contents + gap + addition) == content_of(contents) + content_in(addition)

  if gap.size > 0 {
    rest = gap[1..] + addition
    prove contents + gap + addition == contents + "\n" + rest
    mark_is_before_break(without_mark(contents), rest)
    content_of_both(without_mark(without_mark(contents)), rest)
    content_of_both([], addition)
  }
}

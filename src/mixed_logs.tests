// Draws findings, prints them as each tool would, and expects to read back exactly those findings.
import ./build_log { Message, Severity }

// Pieces of a finding's text. Most of them mean something elsewhere in a log.
table Phrase | text: Str {
  plain      | "unused `x`"
  label      | "error: no"
  place      | "a.py:1:2: warning: no"
  row        | "1:2  error  not here"
  gutter     | "X | Y"
  quoted     | "\"x\": y"
  flag       | "see [-Wall]"
  code       | "E501 too"
  fixable    | "not [*]"
  arrow      | "--> a.py:1:2"
}

table Stem | printed: Str    | file: Str {
  plain    | "app/main"      | "app/main"
  dotted   | "./app/../main" | "main"
  absolute | "/p/main"       | "/p/main"
  windows  | `C:\p\main`     | `C:\p\main`
  spaced   | "my app/a b"    | "my app/a b"
}

table EslintRule | code: Str {
  unnamed        | ""
  core           | "no-console"
  plugin         | "@typescript-eslint/no-explicit-any"
}

table PythonCode | text: Str {
  short          | "F401"
  warning        | "W0611"
  long           | "ASYNC100"
  syntax         | "invalid-syntax"
}

data Finding { line: u16, column: u8, first: Phrase, second: Phrase? }

fn Finding.position(self) -> Text { "{@line}:{@column}" }

fn Finding.text(self) -> Text {
  if @second is some(second) { "{@first.text} {second.text}" } else { @first.text }
}

data Row { finding: Finding, severity: Severity, rule: EslintRule, padding: Padding }
type Padding = Int where 2 <= it <= 5

// A Python linter's finding, and the marks that may follow its code.
data Lint {
  stem: Stem,
  is_stub: Bool,
  finding: Finding,
  code: PythonCode,
  has_colon: Bool,
  is_fixable: Bool,
}

fn Lint.extension(self) -> Str {
  if @is_stub { ".pyi" } else { ".py" }
}

fn Lint.place(self) -> Text { "{@stem.printed}{@extension()}:{@finding.position()}" }

fn Lint.headline(self) -> Text {
  colon = if @has_colon { ":" } else { "" }
  mark = if @is_fixable { " [*]" } else { "" }
  "{@code.text}{colon}{mark} {@finding.text()}"
}

fn Lint.message(self) -> Message {
  Message {
    file: "{@stem.file}{@extension()}",
    code: @code.text,
    text: @finding.text(),
    severity: :error,
    line: "{@place()}: {@headline()}",
  }
}

type Output =
  | gcc(Stem, Finding, Severity)
  | go(Finding)
  | rustc(Stem, Finding)
  | eslint(Stem, List<Row>)
  | ruff(Lint)
  | one_line(Lint)

// The lines of a log, and the messages that they hold.
data Sample { lines: List<Text> = [], expected: List<Message> = [] }

fn Sample.add_gcc(edit self, stem: Stem, finding: Finding, severity: Severity) {
  text = finding.text()
  line = "{stem.printed}.c:{finding.position()}: {severity.name}: {text} [-Wx]"
  @lines += [line, "    1 | {text}", "      | ^~~"]
  @expected.push(Message { file: "{stem.file}.c", code: "-Wx", text, severity, line })
}

fn Sample.add_go(edit self, finding: Finding) {
  text = "SHA256 {finding.text()} here"
  line = "./a.go:{finding.position()}: {text}"
  @lines += ["# example.org/a", line]
  @expected.push(Message { file: "a.go", code: "", text, severity: :error, line })
}

fn Sample.add_rustc(edit self, stem: Stem, finding: Finding) {
  (text, place) = (finding.text(), "{stem.printed}.rs:{finding.position()}")
  @lines += ["error[E0308]: {text}", " --> {place}", "  |", "1 | {text}", ""]
  line = "{place}: error[E0308]: {text}"
  @expected.push(Message { file: "{stem.file}.rs", code: "E0308", text, severity: :error, line })
}

fn Sample.add_eslint(edit self, stem: Stem, rows: [Row]) {
  @lines += ["", "{stem.printed}.js"]
  for Row { finding, severity, rule, padding } in rows {
    (text, gap) = (finding.text(), " ".repeat(padding))
    row = [finding.position(), severity.name, text, rule.code].join(gap)
    @lines.push(gap + row)
    line = "{stem.printed}.js:{row.trim()}"
    @expected.push(Message { file: "{stem.file}.js", code: rule.code, text, severity, line })
  }

  @lines += ["", "✖ 2 problems (1 error, 1 warning)", "  1 error and 0 warnings are fixable."]
}

fn Sample.add_ruff(edit self, lint: Lint) {
  text = lint.finding.text()
  @lines += [lint.headline(), " --> {lint.place()}", "  |", "1 | {text}", "  | ^^ {text}"]
  @lines += ["help: {text}", "", "Found 1 error.", "[*] 1 fixable with the `--fix` option."]
  @expected.push(lint.message())
}

// Flake8, Pylint and Ruff's concise form differ only in the marks after the code.
fn Sample.add_one_line(edit self, lint: Lint) {
  @lines += ["************* Module app.main", "{lint.place()}: {lint.headline()}"]
  @expected.push(lint.message())
}

test "every finding is read once, with its own file and code, whatever tools share the log" (
  outputs: List<Output>,
  has_colors: Bool,
  has_crlf: Bool,
) {
  var sample = Sample {}
  for output in outputs {
    match output {
      :gcc(stem, finding, severity) => sample.add_gcc(stem, finding, severity)
      :go(finding) => sample.add_go(finding)
      :rustc(stem, finding) => sample.add_rustc(stem, finding)
      :eslint(stem, rows) => sample.add_eslint(stem, rows)
      :ruff(lint) => sample.add_ruff(lint)
      :one_line(lint) => sample.add_one_line(lint)
    }
  }

  color = if has_colors { "\u{1b}[0m" } else { "" }
  lines = sample.lines.map(line => color + line.replace(" ", "{color} ") + color)
  expect build_log.messages(lines.join(if has_crlf { "\r\n" } else { "\n" })) == sample.expected
}

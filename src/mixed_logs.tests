// Draws findings, prints them as each tool would, and expects to read back exactly those findings.
import ./build_log
import ./log/findings { Message }
import ./log/labels { Severity }

// Pieces of a finding's text. Most of them mean something elsewhere in a log.
table Phrase | text: Str {
  plain      | "unused `x`"
  label      | "error: no"
  place      | "a.py:1:2: warning: no"
  row        | "1:2  error  not here"
  gutter     | "X | Y"
  quoted     | "\"x\": y"
  flag       | "see [-Wall]"
  code       | "E501 too"
  fixable    | "not [*]"
  arrow      | "--> a.py:1:2"
}

table Stem | printed: Str       | file: Str {
  plain    | "app/main"         | "app/main"
  dotted   | "./app/../main"    | "main"
  absolute | "/p/main"          | "/p/main"
  windows  | `C:\p\main`        | `C:\p\main`
  spaced   | "my app/a b"       | "my app/a b"
  error    | "Error Handling/a" | "Error Handling/a"
  help     | "help center/a1"   | "help center/a1"
  numbered | "1 - intro/a"      | "1 - intro/a"
  brackets | "app/(shop)/[id]"  | "app/(shop)/[id]"
  bare     | "manage"           | "manage"
  version  | `v1.2\run`         | `v1.2\run`
  foreign  | "bin/部署"         | "bin/部署"
}

table EslintRule | code: Str {
  unnamed        | ""
  core           | "no-console"
  plugin         | "@typescript-eslint/no-explicit-any"
}

table PythonCode | text: Str {
  short          | "F401"
  warning        | "W0611"
  long           | "ASYNC100"
  syntax         | "invalid-syntax"
}

data Finding { line: u16, column: u8, first: Phrase, second: Phrase? }

fn Finding.position(self) -> Text { "{@line}:{@column}" }

fn Finding.text(self) -> Text {
  if @second is some(second) { "{@first.text} {second.text}" } else { @first.text }
}

data Row { finding: Finding, severity: Severity, rule: EslintRule, padding: Padding }
type Padding = Int where 2 <= it <= 5

// What follows a stem in the path of a Python file.
table PythonEnding | text: Str {
  module           | ".py"
  stub             | ".pyi"
  script           | ""
  numbered_script  | "-2"
}

// A Python linter's finding, and the marks that may follow its code.
data Lint {
  stem: Stem,
  ending: PythonEnding,
  finding: Finding,
  code: PythonCode,
  has_colon: Bool,
  is_fixable: Bool,
}

fn Lint.place(self) -> Text { "{@stem.printed}{@ending.text}:{@finding.position()}" }

fn Lint.headline(self) -> Text {
  colon = if @has_colon { ":" } else { "" }
  mark = if @is_fixable { " [*]" } else { "" }
  "{@code.text}{colon}{mark} {@finding.text()}"
}

fn Lint.message(self) -> Message {
  Message {
    file: "{@stem.file}{@ending.text}",
    code: @code.text,
    text: @finding.text(),
    severity: :error,
    line: "{@place()}: {@headline()}",
  }
}

table Linker | program: Str {
  bare       | "ld"
  installed  | "/usr/bin/ld"
  cross      | "/opt/bin/arm-none-eabi-ld"
  cross_bfd  | "x86_64-linux-gnu-ld.bfd"
  mingw      | "C:/msys64/bin/ld.exe"
  windows    | `C:\Arm Tools\arm-none-eabi-ld.exe`
}

table Object | name: Str {
  plain      | "obj/a.o"
  archived   | "libx.a(a.o)"
  windows    | "a.c.obj"
}

// What ld knows of a place depends on the object's debugging information.
type LinkPlace = line(Stem) | section(Stem) | both(Stem) | optimized | unknown

// Returns the place as ld prints it, and its file.
fn LinkPlace.spelled(self) -> (Text, Text) {
  match self {
    :line(stem) => ("{stem.printed}.c:7", "{stem.file}.c")
    :section(stem) => ("{stem.printed}.c:(.text+0x1f)", "{stem.file}.c")
    :both(stem) => ("{stem.printed}.c:7:(.text+0x1f)", "{stem.file}.c")
    :optimized => ("<artificial>:(.text.startup+0x5)", "<artificial>")
    :unknown => ("(.text+0x17)", "")
  }
}

// Where a linker's finding is, which decides what comes before it on its line.
type LinkSite =
  | first_in_function(Object, LinkPlace)
  | later_in_function(LinkPlace)
  | outside_functions(Object, Stem)
  | script
  | nowhere

table GoldObject | name: Str {
  temporary      | "/tmp/ccxeVSU2.o"
  archived       | "my libs/libx.a(a.o)"
  windows        | `C:\p\a.o`
}

table Symbol    | name: Str {
  variable      | "p"
  function      | "function main"
  member        | "function ns::A::operator()(std::vector<int, std::allocator<int> >) const"
  tagged        | "ns::s[abi:cxx11]"
  like_a_gutter | "function A::operator|(int)"
  like_a_string | "function operator\"\" _km(long double)"
  with_offset   | "function main:(.text+0x1f)"
}

// Where gold says that a finding is, if the object has no debugging information.
data GoldSite { linker: Linker?, object: GoldObject, stem: Stem, symbol: Symbol }

// The words before a text in MSVC's and tsc's form, and what they mean.
table CodedLabel | words: Str                   | severity: Severity? | code: Str {
  error          | "error C2065"                | :error              | "C2065"
  fatal          | "fatal error LNK1120"        | :error              | "LNK1120"
  warning        | "warning C4100"              | :warning            | "C4100"
  typescript     | "error TS2304"               | :error              | "TS2304"
  bad_option     | "Command line error D8021"   | :error              | "D8021"
  odd_option     | "Command line warning D9025" | :warning            | "D9025"
  note           | "note"                       | none                | ""
}

table CodedPosition | text: Str {
  absent            | ""
  line              | "(12)"
  column            | "(12,5)"
}

data Coded {
  stem: Stem,
  position: CodedPosition,
  label: CodedLabel,
  finding: Finding?,
  is_spaced: Bool,
}

// make names itself, or the makefile that it was reading.
table Maker | printed: Str         | file: Str {
  top       | "make"               | "make"
  nested    | "gmake[12]"          | "gmake[12]"
  windows   | `C:\bin\make.exe`    | `C:\bin\make.exe`
  makefile  | "Makefile:2"         | "Makefile"
  dotted    | "./x/../Makefile:14" | "Makefile"
  included  | "lib/rules.mk:7"     | "lib/rules.mk"
}

// Under -k, make doesn't stop at a missing rule.
type MakeTrouble = stops | has_no_rule | stops_with_no_rule

// Go indents by a tab, which a log's viewer may have turned into spaces.
table Indent | text: Str {
  tab        | "\t"
  spaces     | "        "
}

// Go's errors that have no position.
type GoTrouble = no_main | cycle(Indent, Stem, Finding, Bool)

type Output =
  | gcc(Stem, Finding, Severity)
  | ld(Linker, LinkSite, Finding, Severity)
  | gold(GoldSite, Finding, Severity)
  | msvc(Coded)
  | go(Stem, Finding)
  | go_unplaced(GoTrouble)
  | rustc(Stem, Finding, Bool, List<Phrase?>)
  | eslint(Stem, List<Row>)
  | ruff(Lint)
  | one_line(Lint)
  | make(Maker, MakeTrouble, Finding)

// The lines of a log, and the messages that they hold.
data Sample { lines: List<Text> = [], expected: List<Message> = [] }

fn Sample.add_gcc(edit self, stem: Stem, finding: Finding, severity: Severity) {
  text = finding.text()
  line = "{stem.printed}.c:{finding.position()}: {severity.name}: {text} [-Wx]"
  @lines += [line, "    1 | {text}", "      | ^~~", "{stem.printed}.c:1:1: note: {text}"]
  @expected.push(Message { file: "{stem.file}.c", code: "-Wx", text, severity, line })
}

fn Sample.add_ld(edit self, linker: Linker, site: LinkSite, finding: Finding, severity: Severity) {
  program = linker.program
  if site is :first_in_function(object, _) {
    @lines.push("{program}: {object.name}: in function `main':")
  }

  (start, file) = match site {
    :first_in_function(_, place) => place.spelled()
    :later_in_function(place) => ("{program}: {place.spelled().0}", place.spelled().1)
    :outside_functions(object, stem) => {
      ("{program}: {object.name}:{stem.printed}.c:1", "{stem.file}.c")
    }
    :script => ("{program}:link.ld:3", "link.ld")
    :nowhere => ("{program}", "{program}")
  }

  // With no place before it, a phrase could be taken for one.
  text = "cannot use `f{if site is :nowhere { "" } else { finding.text() }}'"
  line = "{start}: {if severity is :warning { "warning: " } else { "" }}{text}"
  @lines.push(line)
  @expected.push(Message { file, code: "", text, severity, line })
}

fn Sample.add_gold(edit self, site: GoldSite, finding: Finding, severity: Severity) {
  GoldSite { linker, object, stem, symbol } = site
  start = if linker is some(named) { "{named.program}: " } else { "" }
  text = "cannot use '{finding.text()}'"
  line = "{start}{object.name}:{stem.printed}.cc:{symbol.name}: {severity.name}: {text}"
  @lines.push(line)
  @expected.push(Message { file: "{stem.file}.cc", code: "", text, severity, line })
}

fn Sample.add_msvc(edit self, coded: Coded) {
  Coded { stem, position, label, finding, is_spaced } = coded
  text = finding?.text() else ""
  parts: List<Text> = ["{stem.printed}.cpp{position.text}", label.words, text]
  line = parts.join(if is_spaced { " : " } else { ": " })
  @lines.push(line)
  severity = label.severity else return
  @expected.push(Message {
    file: "{stem.file}.cpp",
    code: label.code,
    text,
    severity,
    line: line.trim(),
  })
}

fn Sample.add_go(edit self, stem: Stem, finding: Finding) {
  text = "SHA256 {finding.text()} here"
  line = "{stem.printed}.go:{finding.position()}: {text}"
  @lines += ["# example.org/a", line]
  @expected.push(Message { file: "{stem.file}.go", code: "", text, severity: :error, line })
}

fn Sample.add_go_unplaced(edit self, trouble: GoTrouble) {
  var text = "runtime.main_main·f: function main is undeclared in the main package"
  match trouble {
    :no_main => @lines += ["# ex/a", text]
    :cycle(indent, stem, finding, is_in_test) => {
      step = "imports {finding.text()} from {stem.printed}.go"
      text = "{step}: import cycle not allowed{if is_in_test { " in test" } else { "" }}"
      @lines += ["package ex/a", "{indent.text}imports ex/b from a.go", indent.text + text]
    }
  }

  @expected.push(Message { file: "", code: "", text, severity: :error, line: text })
}

// A change that rustc or Ruff suggests to the source.
fn suggested(source: Str) -> List<Text> {
  ["1 - {source}", "2 | {source}", "...", "8 ~ {source}", "  - {source}", "9 + {source}"]
}

// rustc lines up the rest of a text under its first line. Any of its lines may be blank.
fn Sample.add_rustc(edit self, stem: Stem, finding: Finding, has_code: Bool, above: [Phrase?]) {
  (label, code) = if has_code { ("error[E0308]: ", "E0308") } else { ("error: ", "") }
  ending = if has_code { "" } else { " here" }  // Or a last "[-Wall]" would be the code.
  parts = above.map(phrase => "{phrase?.text else ""}") + [finding.text() + ending]
  for index, part in parts {
    @lines.push("{if index == 0 { label } else { " ".repeat(label.size) }}{part}")
  }

  text = parts.filter(part => not part.is_empty()).join(" ")
  place = "{stem.printed}.rs:{finding.position()}"
  @lines += [" --> {place}", "  |", "1 | {text}", "help: change this", "  |"] + suggested(text)
  @lines += ["  |", "", "For more information about this error, try `rustc --explain`."]
  line = "{place}: {label}{text}"
  @expected.push(Message { file: "{stem.file}.rs", code, text, severity: :error, line })
}

fn Sample.add_eslint(edit self, stem: Stem, rows: [Row]) {
  @lines += ["", "{stem.printed}.js"]
  for Row { finding, severity, rule, padding } in rows {
    (text, gap) = (finding.text(), " ".repeat(padding))
    row = [finding.position(), severity.name, text, rule.code].join(gap)
    @lines.push(gap + row)
    line = "{stem.printed}.js:{row.trim()}"
    @expected.push(Message { file: "{stem.file}.js", code: rule.code, text, severity, line })
  }

  @lines += ["", "✖ 2 problems (1 error, 1 warning)", "  1 error and 0 warnings are fixable."]
}

fn Sample.add_ruff(edit self, lint: Lint) {
  text = lint.finding.text()
  @lines += [lint.headline(), " --> {lint.place()}", "  |", "1 | {text}", "  | ^^ {text}"]
  @lines += ["help: {text}"] + suggested(text)
  @lines += ["", "Found 1 error.", "[*] 1 fixable with the `--fix` option."]
  @expected.push(lint.message())
}

// Flake8, Pylint and Ruff's concise form differ only in the marks after the code.
fn Sample.add_one_line(edit self, lint: Lint) {
  @lines += ["************* Module app.main", "{lint.place()}: {lint.headline()}"]
  @expected.push(lint.message())
}

fn Sample.add_make(edit self, maker: Maker, trouble: MakeTrouble, finding: Finding) {
  said = finding.text()
  text = match trouble {
    :stops => "*** {said}.  Stop."
    :has_no_rule => "*** No rule to make target '{said}', needed by 'a.o'."
    :stops_with_no_rule => "*** No rule to make target '{said}'.  Stop."
  }

  line = "{maker.printed}: {text}"
  @lines += ["make[1]: Entering directory '/p'", line, "make: *** [Makefile:3: {said}] Error 2"]
  @lines += ["make: *** Waiting for unfinished jobs....", "make: Target 'all' not remade."]
  @expected.push(Message { file: maker.file, code: "", text, severity: :error, line })
}

table Time  | text: Str {
  seconds   | "2027-01-07T15:07:02Z"
  fraction  | "2027-01-07T15:07:00.0047514Z"
  bracketed | "[1999-12-31T23:59:59Z]"
  tenths    | "[2027-01-07T15:07:01.5Z]"
}

table ProjectNumber | text: Str {
  plain             | "1>"
  padded            | "    120>"
}

// What CI and MSBuild put before a line. A time that ends its line may have its space trimmed.
data Prefix { time: Time?, mark: Severity?, number: ProjectNumber?, is_trimmed: Bool }

fn Prefix.before(self, line: Str) -> Text {
  mark = if @mark is some(severity) { "##[{severity.name}]" } else { "" }
  rest = "{mark}{@number?.text else ""}{line}"
  time = @time else return rest
  if rest.is_empty() and @is_trimmed { time.text } else { "{time.text} {rest}" }
}

test "every finding is read once, with its own file and code, whatever tools share the log" (
  outputs: List<Output>,
  prefixes: [Prefix; 3],
  has_colors: Bool,
  has_crlf: Bool,
) {
  var sample = Sample {}
  for output in outputs {
    match output {
      :gcc(stem, finding, severity) => sample.add_gcc(stem, finding, severity)
      :ld(linker, site, finding, severity) => sample.add_ld(linker, site, finding, severity)
      :gold(site, finding, severity) => sample.add_gold(site, finding, severity)
      :msvc(coded) => sample.add_msvc(coded)
      :go(stem, finding) => sample.add_go(stem, finding)
      :go_unplaced(trouble) => sample.add_go_unplaced(trouble)
      :rustc(stem, finding, has_code, above) => sample.add_rustc(stem, finding, has_code, above)
      :eslint(stem, rows) => sample.add_eslint(stem, rows)
      :ruff(lint) => sample.add_ruff(lint)
      :one_line(lint) => sample.add_one_line(lint)
      :make(maker, trouble, finding) => sample.add_make(maker, trouble, finding)
    }
  }

  for index, edit line in sample.lines { line = prefixes[index % prefixes.size].before(line) }

  color = if has_colors { "\u{1b}[0m" } else { "" }
  lines = sample.lines.map(line => color + line.replace(" ", "{color} ") + color)
  expect build_log.messages(lines.join(if has_crlf { "\r\n" } else { "\n" })) == sample.expected
}

// Lines whose meaning depends on their neighbors, or on how they begin.
table Fragment | line: Str {
  empty        | ""
  space        | " "
  only_colors  | "\u{1b}[0m"
  path         | "/p/app.js"
  row          | "\t3:1  warning  Unexpected console  no-console"
  label        | "error[E0308]: mismatched types"
  continued    | "       a.rs:1:2: error: more text"
  lint         | "F401 [*] `os` imported but unused"
  arrow        | " --> a.py:1:8"
  help         | "help: change this"
  numbered     | "1 - intro/a.c:1:2: error: no"
  excerpt      | "    2 | a.c:1: error: no"
  function     | "ld: a.o: in function `main':"
  unlabeled    | "my a.c:7: undefined reference to `f'"
  indented     | " a.go:3:6: undefined: run"
  stop         | "Makefile:2: *** missing separator.  Stop."
  cycle        | "\timports ex/a from b.go: import cycle not allowed"
}

test "prefixes change nothing, whatever lines they're put before" (
  lines: List<(Prefix, Fragment)>,
) {
  plain = lines.map(((_, fragment)) => fragment.line)
  prefixed = lines.map(((prefix, fragment)) => prefix.before(fragment.line))
  expect build_log.messages(prefixed.join("\n")) == build_log.messages(plain.join("\n"))
}

// What `tput sgr0` prints, for the terminals where that's more than one color code.
table Reset | text: Str {
  xterm     | "\u{1b}(B\u{1b}[m"
  tmux      | "\u{1b}[m\u{f}"
  vt220     | "\u{1b}[m\u{1b}(B"
  rxvt      | "\u{1b}[0m\u{f}"
}

// Puts the reset before one of the line's characters, or at its end.
fn Reset.put_in(self, line: Str, position: u8) -> Text {
  before = line.first_chars(position % (line.char_count() + 1))
  before + @text + line[before.size..]
}

test "tput sgr0 changes nothing, wherever it is in whatever lines" (
  lines: List<(Prefix, Fragment, Reset, u8)>,
) {
  plain = lines.map(((prefix, fragment, _, _)) => prefix.before(fragment.line))
  colored = lines.map(((prefix, fragment, reset, position)) => {
    reset.put_in(prefix.before(fragment.line), position)
  })

  expect build_log.messages(colored.join("\n")) == build_log.messages(plain.join("\n"))
}

test "a line of only tput sgr0 or a byte order mark is as an empty one, between any two lines" {
  (above, below) = (each(Fragment.all).line, each(Fragment.all).line)
  for blank in Reset.all.map(reset => reset.text) + ["\u{feff}"] {
    expect build_log.messages("{above}\n{blank}\n{below}")
      == build_log.messages("{above}\n\n{below}")
  }
}

// What a joined log can have at a line's start, from the end of one part and the start of the next.
type Seam = mark | reset(Reset)

fn Seam.text(self) -> Str {
  if self is :reset(reset) { reset.text } else { "\u{feff}" }
}

test "byte order marks change nothing, whatever lines they begin" (
  lines: List<(List<Seam>, Bool, Prefix, Fragment)>,
) {
  var plain = "", marked = ""
  for (seams, has_color, prefix, fragment) in lines {
    line = "{if has_color { "\u{1b}[1m" } else { "" }}{prefix.before(fragment.line)}\r\n"
    plain.add(line)
    for seam in seams { marked.add(seam.text()) }
    marked.add(line)
  }

  expect build_log.messages(marked) == build_log.messages(plain)
}

table Project | ending: Str {
  absolute    | ` [C:\p\app.vcxproj]`
  spaced      | `  [C:\p\my app.vcxproj]`
  like_a_flag | " [app.vcxproj]"
}

test "a project after any tool's message changes only the line that's shown for it" (
  finding: Finding,
  project: Project,
) {
  text = finding.text()
  (line, below) = each(
    ("a.cpp(3,9): warning C4244: {text}", ""),
    ("a.c:3:9: warning: {text} [-Wx]", ""),
    ("a.go:3:9: undefined {text}", ""),
    ("\timports {text}: import cycle not allowed", ""),
    ("runtime.main_main·f: function main is undeclared in the main package", ""),
    ("ld: a.c:3: cannot use {text}", ""),
    ("a.py:3:9: E501 {text}", ""),
    ("E501 {text}", " --> a.py:3:9"),
    ("error[E0308]: {text}", " --> a.rs:3:9"),
    ("  3:9  error  {text}  semi", ""),
    ("Makefile:3: *** {text}.  Stop.", ""),
  )
  [plain] = build_log.messages("{line}\n{below}") else panic("the line is one message")
  expect build_log.messages("{line}{project.ending}\n{below}")
    == [Message { ..plain, line: plain.line + project.ending }]
}

# triage

After a large build fails, its log can hold hundreds of repeated compiler, linker and linter
messages. `triage` merges the repeats into groups, and shows you one group at a time. You mark the
ones that have to be fixed as blockers, and write rules to ignore the ones that don't matter. It
remembers both for the next build, and can tell CI whether anything is left.

## An example
`stet build` writes the program to tmp/main. Put that on your PATH as `triage`. Then go to an empty
folder, and make a small log:

    cat > build.log <<'END'
    src/net.c:14:3: error: 'sock' undeclared
    vendor/zip.c:10:7: warning: unused variable 'n' [-Wunused-variable]
    vendor/zip.c:52:7: warning: unused variable 'n' [-Wunused-variable]
    vendor/zip.c:60:9: warning: unused variable 'len' [-Wunused-variable]
    END

`triage build.log` would now ask you about each group. This command gives the answers in advance: it
marks the first group as a blocker, and accepts a rule for the second. `VISUAL=true` stands in for
your editor, and leaves the suggested rule as it is.

    printf 'blocker\nrule\naccept\n' | VISUAL=true triage build.log

It prints this. The third group is never asked about, since the rule hides it too.

    Found 3 groups (4 messages).

    Group 1 of 3: 1 error
      file:    src/net.c
      code:    (none)
      message: 'sock' undeclared
      first:   src/net.c:14:3: error: 'sock' undeclared
    What now? [s]kip, [b]locker, [e]verywhere, [r]ule, [q]uit

    Group 2 of 3: 2 warnings
      file:    vendor/zip.c
      code:    -Wunused-variable
      message: unused variable 'n'
      first:   vendor/zip.c:10:7: warning: unused variable 'n' [-Wunused-variable]
    What now? [s]kip, [b]locker, [e]verywhere, [r]ule, [q]uit

    The rule
      file: vendor/zip.c
      code: -Wunused-variable
      message: unused variable '*'
    would hide 2 groups (3 messages):
      2 x vendor/zip.c: warning: unused variable 'n' [-Wunused-variable]
      1 x vendor/zip.c: warning: unused variable 'len' [-Wunused-variable]
    And this rule? [a]ccept, [r]evise, [d]iscard

    Summary: 3 groups = 2 hidden + 1 shown
    Shown: 1 blocker, 0 skipped, 0 not reached
    Blockers:
      1 x src/net.c: error: 'sock' undeclared
    New rule:
      file: vendor/zip.c
      code: -Wunused-variable
      message: unused variable '*'
    Saved 1 rule to .triage-ignore
    Saved 1 blocker to .triage-ignore

Now check the same log against what was saved, as CI would:

    triage build.log --check

It exits with 1, because the blocker is still in the log:

    Found 3 groups (4 messages). Saved rules hide 2 groups (3 messages).
    Saved blockers: 1 in this log, 0 not in this log.

    Summary: 3 groups = 2 hidden + 1 shown
    Shown: 1 blocker, 0 skipped, 0 not reached
    Blockers:
      1 x src/net.c: error: 'sock' undeclared
        src/net.c:14:3: error: 'sock' undeclared

## Walking through your own build
Save the build's output, with its standard error, and run `triage` in your project's folder:

    make -k > build.log 2>&1
    triage build.log

At each group, you give one of five answers:

- **skip** leaves the group as it is, and goes on to the next.
- **blocker** marks it as a [blocker](#blockers).
- **everywhere** marks it as a blocker [in every file](#marking-an-error-everywhere).
- **rule** opens a suggested [rule](#rules) in the editor that `VISUAL` or `EDITOR` names.
- **quit** stops there.

On a terminal, choose with the arrow keys or type the start of an answer's word, and then press
Enter. Any other text picks nothing, and you're still asked. If the input or the output is a pipe or
a file, each line of input is an answer.

At the end you get a summary, and your rules and blockers are added to the rules file. That's
`.triage-ignore`, unless you name another after `--rules`. A walkthrough exits with 0 even if there
are blockers, with 2 if an option is wrong, an input can't be read or the output can't be printed,
and with 3 if the rules or blockers can't be saved.

If a log has no messages, as after a clean build or without `2>&1`, a warning on standard error says
so. That doesn't change the exit code.

## Groups
A group is all of a log's messages that have the same file, code and normalized message. The code is
the tool's name for the problem, such as `-Wunused-variable` or `E0308`, and may be empty.
Normalizing evens out spacing and quotation marks, and replaces each decimal or `0x` number with
`<n>`. It keeps names, so `unused variable 'n'` and `unused variable 'len'` are two groups.

A group's screen gives the number of its messages, those three fields, and its first line in the
log. A group is *hidden* if a rule matches it and it isn't a blocker. Every other group counts as
*shown*, whether you marked it, skipped it or quit before you reached it. You're never asked about a
hidden group.

## Rules
A rule hides the groups that it matches, in this run and in later ones. When you close the editor,
you see what your rule would hide, and can accept, revise or discard it. It's refused if it doesn't
match the group on screen, or if it matches a blocker.

    file: vendor/*
    code: -Wunused-variable
    message: unused variable '*'

A rule has these three lines in this order, and each pattern has to match all of its field. `*`
matches any text, including `/`. `?` matches one character, and `\` makes the next one literal.
`message` is matched against the group's message, in which each number is `<n>`. A line that begins
with `#` is a comment. Blank lines, and spaces around a line or a pattern, don't count. To see a
group again, delete its rule from the file.

## Blockers
A blocker is a group that has to be fixed, so no rule may hide it. The blockers that you mark are
added to the rules file, after that run's rules:

    blocker-file: src/a.c
    blocker-code:
    blocker-message: 'len' undeclared

These three lines, in this order, are one group's exact fields, so `*`, `?` and `\` are plain
characters. Blockers and rules may come in any order, with the same comments and spacing. A repeated
blocker counts once. To release one, delete its lines. The editor's draft takes no blockers.

- In a later run, a group that's a saved blocker isn't asked about, whatever its severity. The
  summary counts and lists it with the newly marked.
- A blocker that isn't in the log stays saved, since the build may be partial. It counts in no
  total, and the summary lists it under `Not in this log:`.
- A rule is refused if it matches any blocker, in the log or not, and the suggested rule avoids
  them.
- A merge, a hand edit or another run may leave a rule in the file that matches a blocker. Then the
  blocker is still shown, and the rule still hides other groups. The run ends with the warning
  `a rule matches these blockers` on standard error.

## Marking an error everywhere
`everywhere` marks as blockers the group on screen and the log's other groups that have exactly its
code and normalized message, whatever their file or severity. That includes groups that you skipped,
and one with no file. It doesn't ask you to confirm, and lists what it marked:

    Marked 2 groups (3 messages):
      2 x src/a.c: error: 'struct point' has no member named 'z'
      1 x src/b.c: error: 'struct point' has no member named 'z'

- It leaves out a group that's already a blocker.
- It leaves out a group that a rule hides, since a saved rule mustn't match a blocker. To mark that
  one, delete its rule and run again.
- Each marked group is an ordinary [blocker](#blockers), and is saved with its own file. So if
  a later build has the error in a new file, you're asked about it.

## Checking a build
A check, which you run with `--check`, tells CI whether rules hide every group of a log. It asks
nothing, reads no input and writes no file. It prints the opening lines and the summary. That lists
the blockers, and then the other groups that no rule hides under `Not reached:`, each with its first
line.

It exits with 1 if any group is shown, and otherwise with 0. It warns and fails for the same reasons
as a walkthrough. So a log with no messages passes, with its warning, and CI should look at the
build's own exit code too.

## The logs that it reads
It reads the plain-text messages of GCC, Clang, GNU ld, gold, lld, rustc, Go, MSVC, tsc and make,
and of ESLint, Ruff, Flake8 and Pylint. One log may mix them all. It can't read `tsc --pretty`.

### make
make's own errors look like these:

    Makefile:2: *** missing separator.  Stop.
    make[1]: *** No rule to make target 'a.c', needed by 'a.o'.

An unindented `NAME: *** TEXT` or `NAME:LINE: *** TEXT`, with no space in NAME, is an error if TEXT
ends with `Stop.` or begins with `No rule to make target`. Its file is NAME, and its message keeps
the `*** `. A report of a failed command, such as `make: *** [all] Error 2`, isn't a message.

### Go
Two of Go's errors have no position, and are read with no file or code. The whole line is the text.

- One is the indented line that begins `imports ` and ends `: import cycle not allowed`, with or
  without ` in test` after it. The lines above it aren't messages.
- The other is `runtime.main_main·f: function main is undeclared in the main package`.

### gold
Where a label follows OBJECT:SOURCE:NAME, and OBJECT ends in `.o` or `.o)`, the file is SOURCE:

    /tmp/ccxeVSU2.o:l.c:function h: error: undefined reference to 'g'

If gold names no source, as for a stripped object, the file is all that it gives, such as
`l.o:function h`.

### Linters
**ESLint** is read in its default format, `stylish`:

    /p/src/app.js
      3:1  warning  Unexpected console statement  no-console

- A row is indented, and has LINE:COLUMN, `error` or `warning`, and the text, with two or more
  spaces between them. Its code is its last word, if two or more spaces set that off from the text.
- Its file is the nearest line above that's neither blank nor indented. So if another job prints a
  line among a file's rows, that line is taken for the file of the rest.

**Ruff** is read in its `full` and `concise` formats, and **Flake8** and **Pylint** in their default
ones. The same finding in either of Ruff's and in Flake8's is one group.

    F401 [*] `os` imported but unused
     --> app/main.py:1:8
    app/main.py:10:80: E501 line too long (88 > 79 characters)
    app/main.py:3:0: W0611: Unused import os (unused-import)

- A code is the first word of an unlabeled message about a Python file, and text has to follow it.
  It's one or more capital letters and then three or more digits, or `invalid-syntax`. A colon or
  `[*]` after it is dropped.
- A Python file ends in `.py` or `.pyi`, or its own name has a letter and no dot, as `bin/deploy`'s
  does.
- These messages have no label, so they're errors, whatever the code's letter.
- A log can't always show what is a code, so no other first word is taken for one. Go's
  `a.go:3:6: SHA256 redeclared in this block` has none, and neither do rustc's and Clippy's lints.
- A finding in Ruff's `full` format isn't read if it has no such code, or is about another kind of
  file, such as a notebook or pyproject.toml.
- The code isn't part of the message, so a rule has to give it on its `code` line.

### Logs from CI and Windows
A log that begins with a UTF-16 byte order mark, in either byte order, is read as UTF-16, which is
what Windows PowerShell writes. Any other is read as UTF-8. What isn't valid becomes U+FFFD. Byte
order marks are dropped from the start of every line, so `cat` can join logs of one encoding.

Colors are removed from anywhere in a line, including what `tput sgr0` prints: `ESC ( B ESC [ m`
under xterm, and `ESC [ m` and the byte 0x0F under tmux.

After a line's colors, these prefixes are removed from its start, in this order, each at most once.
What's left is read as the whole line, and is what `first:` shows. Any other prefix stays, and may
become part of the file, or [lose the message](#limits).

1. A time such as `2027-01-07T15:07:00Z` or `2027-01-07T15:07:00.0047514Z`, bare or in square
   brackets. It has to end the line or be followed by a space, and that one space goes with it.
2. `##[error]` or `##[warning]`, which changes no severity and makes no line a message.
3. MSBuild's project number, such as `2>`, with any spaces before it.

MSBuild also ends a message with its project, as in ` [C:\p\app.vcxproj]`. A text that ends in
`.vcxproj]` is dropped from its last ` [`, though `first:` keeps that part.

## Limits
A message that isn't read can't fail a check. The program doesn't read any of these:

- Go's errors with no position, other than [the two above](#go).
- Findings in notebooks.
- The part of a log that's in a second encoding, as after PowerShell's `>>` adds to a UTF-8 log.
- Lines that have a prefix with `: ` or `|` in it, such as `web:build: ` or `web-1  | `.

These can surprise you too:

- If a terminal has stopped taking output while the menu is open, a signal such as SIGTERM or SIGHUP
  can end the run without saving its rules and blockers. Closing the terminal does save them.
- `make -j` needs `-O`. Without it, jobs write into each other's lines, and messages are lost.
- make's folders aren't part of a file. Under a recursive make, `x/util.c` and `y/util.c` may both
  be `util.c`, so that they share groups and rules.
- A warning's rule also hides it as an error, as under `-Werror`.
- Digits after `$` or a letter that isn't ASCII count as a number, so `a$1` and `a$2` share a group.
- A few lines that only explain another count as errors. They include an old make's
  `recipe for target … failed`, gold's `previous definition here`, and MSVC's notes that are labeled
  `message`.

## Time and memory
These figures are from one machine. Each log has a million messages in 50,000 groups, and loads in a
second or two. Memory grows with the length of the lines, and with any source excerpts.

| The log | Its size | Memory |
|-|-|-|
| GCC warnings of about 60 bytes each (test/large.sh) | 63 MB | 390 MB |
| GCC warnings of about 80 bytes each | 80 MB | 430 to 500 MB |
| MSVC warnings with prefixes and projects, in UTF-16 (test/large_windows.sh) | 189 MB | 480 MB |
| Ruff's `full` format, with a four-line excerpt and a line of help for each | 122 MB | 710 MB |

Each saved rule is tried on every group and every saved blocker. With the first of those logs, 1,000
rules add three to five seconds, and a check against 50,000 blockers and 200 rules takes two or
three. Each `everywhere` looks at every group, so answering it for each of 50,000 groups takes about
fifteen seconds in all.

## What's proved
`stet prove` proves the rules below for every input. They rely on three jobs that are only tested:
finding and normalizing a log's messages, turning your answer into the right action, and reading and
writing the rules file on disk. A message that isn't found is in no count, so a check that passes
doesn't prove that the build did. Nothing is proved about a panic or running out of memory, and
either would lose that run's new rules and blockers.

- **Counts.** Each group's count is the number of messages with its file, code and normalized
  message, and every message is in exactly one group. The group on screen is shown with its own
  count, file, code and message.
- **Patterns.** A rule matches a group exactly when each pattern fits all of its own field, as
  [Rules](#rules) defines it. One case is only tested: a pattern with a `?` in it, even as `\?`,
  against a field that isn't ASCII. A wrong match there would carry over to the rules below.
- **Blockers.** A saved blocker stays a blocker for the whole run, and is never hidden or asked
  about. No rule that was loaded or accepted matches a group that you mark in that run.
- **New rules.** An accepted rule matches the group on screen. It matches no blocker that was loaded
  at the start, even one that isn't in the log. A well-formed rule is refused only if it misses the
  group on screen or matches a blocker.
- **Previews.** A rule is accepted only if the latest preview was its own. That preview counts and
  lists exactly the groups that accepting it hides, and accepting it changes no other group. What a
  refused rule's preview says is only tested.
- **Hidden groups.** A group is hidden exactly when a loaded or accepted rule matches it and it
  isn't a saved blocker. The `Summary:` line has the true numbers of all, hidden and shown groups,
  and they add up. The rest of the summary, and that it gets printed, is only tested.
- **Checks.** With `--check`, nothing is asked or saved, and the exit code is 0 only if every group
  is hidden. Unless reading or printing fails, it's 0 if they all are, and 1 if not.
- **`skip` and `blocker`** change the group on screen, and no other group and no rule.
- **`everywhere`** marks exactly the groups with the code and message on screen that are neither
  hidden nor already blockers. It changes no other group and no rule. Unless printing fails, it
  counts and lists exactly those groups. They follow the blockers that you marked earlier, in the
  order listed.
- **The rules file.** Its text is read as exactly the rules and blockers written in it, and is
  refused only if it's not in the format. The new text to be saved keeps every byte of the old. If
  the old had no mistake, the new reads back as all that it had, then the accepted rules, and then
  each marked blocker once, all in order. That needs a blocker's fields to have no line break, and
  no space at either end, which is only tested.
- **Saving.** A walkthrough ends by trying to save its rules and blockers to the file that it
  loaded. If that fails, the exit code is 3. What happens after a signal is only tested.
- **No messages.** The warning about a log with no messages is given exactly when none were found in
  it. Its full wording, and that no other warning looks like it, is only tested.

## What's only tested
`stet test --scripts` tries the rest, on examples and on generated inputs.

- Each finding is read once, with its own file and code, in a log that mixes tools, and however its
  path is spelled. The linters' formats, and MSVC's, tsc's, Clang's and lld's, are tested on
  hand-written and generated lines only, and not on those tools' own output.
- Prefixes, `tput sgr0`, byte order marks and UTF-16 change nothing that you see, and a project
  changes only `first:`. The lines from CI and MSBuild are hand-written and generated too.
- A `?` matches one character of text that isn't ASCII. That's compared with a plain matcher on all
  short patterns of a few characters, and on generated long ones.
- A suggested rule can be accepted, and is the one that the editor opens with.
- Typed text picks the same answer on a terminal as from a pipe, or none. That's tried with every
  letter at both menus, and with generated texts.
- The menus, the editor and the rest of what's printed work as described. Whole runs on generated
  answers are compared with a plain model, for their previews, what `everywhere` lists, the saved
  file and what the next run shows. So are several builds in a row, with merges and deleted
  blockers, for the file, the check and the warning that a rule matches blockers.
- Accepted rules and marked blockers are saved after quitting, a closed output or a signal, apart
  from the [limit](#limits) above. Rules are saved after a signal even while nobody reads a piped
  output. Two runs keep each other's rules and blockers, and a crash or a failing disk leaves the
  file whole.
- Logs of a million messages give the right counts. No test checks their time or memory.

## Finding your way in the code
src/main.stet reads the command line. src/build_log.stet finds the messages, with a module in
src/log/ for each kind of tool. src/walkthrough.stet holds a run's decisions, src/session.stet asks
for them, and src/ending.stet saves them. Tests of whole runs are in src/runs/, with a file for each
subject, and the scripts in test/ run the built program.

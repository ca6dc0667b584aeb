# Reviews

## 2027-01-07, after `everywhere`
Three bugs, all in finding the messages in a log. None in `everywhere`, rules, blockers or saving.

### What was tried
- Real logs of GCC 12, GNU ld, gold, rustc, Cargo, Go and make, some in color. The other tools
  weren't at hand, so their lines below are hand-written.
- `everywhere` over several files, severities and no file, and then a rule that matches what it
  marked. The menus and vi on a terminal, with typing ahead, Esc, Ctrl-C and a closed window.
- 400 generated logs with odd spaces, controls and pattern characters. Each was answered with
  `everywhere`, and with the suggested rules, and then checked. Everything read back.
- A rules file that's behind a link, cut short, in CR LF, in UTF-16 or in a missing folder, and 30
  runs that save at once. A log from a pipe, and the program's own output as a log.
- A million messages in 50,000 groups, and lines of 400 KB. No run took over two seconds.

### Bugs
For 1 and 2, the log also has `util.c:1:17: warning: unused variable 'u' [-Wunused-variable]`, and a
saved rule hides that. So there's no warning about a log with no messages.

**1. Errors in `Makefile`, or in a script with no extension, are lost, and a check passes.**
- Input: any one of these lines. The first two are make 4.3's, for a recipe that's indented with
  spaces and for `$(error X is not set)`. The last is in Flake8's form.

      Makefile:2: *** missing separator.  Stop.
      Makefile:2: *** X is not set.  Stop.
      bin/deploy:3:1: F821 undefined name 'x'

- Right answer: an error in `Makefile` or `bin/deploy`, and `--check` exits with 1. NOTES.md says
  that a line with a source position but no label is an error, and gives
  `rules.mk:1: *** missing separator` as one that's shown. See also its rule 7.
- What it did: `Summary: 1 group = 1 hidden + 0 shown`, exit code 0 and no warning. So a real
  `make -k` that failed on a subfolder's Makefile passed the check. The same lines are found if the
  file is `rules.mk` or `./bin/deploy`.

**2. Go's errors with no position are lost, and a check passes.**
- Input: what `go build` 1.26 prints for an import cycle, in which the indents are tabs:

      package ex/a
          imports ex/b from a.go
          imports ex/a from b.go: import cycle not allowed

  or for a program with no `main`:

      # ex/b
      runtime.main_main·f: function main is undeclared in the main package

- Right answer: an error for each, and `--check` exits with 1. README.md says that Go's messages are
  read, and NOTES.md that a message is an error or a warning "with or without a place". Each is the
  only sign in the log that the build failed.
- What it did: `Summary: 1 group = 1 hidden + 0 shown`, exit code 0 and no warning.

**3. gold's notes, and an older make's reports of failed commands, count as errors.**
- Input: `gcc -fuse-ld=gold p.o q.o`, where both define `d`:

      /usr/bin/ld.gold: error: q.o: multiple definition of 'd'
      /usr/bin/ld.gold: p.o: previous definition here
      collect2: error: ld returned 1 exit status

- Right answer: 2 groups. The second line only explains the first, and NOTES.md says that notes and
  make's reports of failed commands aren't messages.
- What it did: 3 groups, with `error: p.o: previous definition here`. It also makes errors of gold's
  `the vtable symbol may be undefined because…`, and of this hand-written line in make 4.1's form:
  `CMakeFiles/x.dir/build.make:62: recipe for target 'a.o' failed`.

### For the owner to decide
Each was seen, and fits README.md and NOTES.md, but could hurt a user.

- **Should a check pass when make reports a failure?** `make: *** No rule to make target 'a.c'`
  isn't a message. If rules hide the rest of the log, a check exits with 0 and gives no warning.
- **Should a message be found after any other prefix?** README.md says that such a prefix "may
  become part of the file". But one with `: ` or `|` loses the message, with no warning unless all
  are lost. Examples are `web:build: `, `web-1  | `, and the `vet: ` that `go vet` puts before a
  compile error in a test.
- **Should a rule for a warning hide it once it's an error?** A rule that was saved for
  `-Wunused-variable` hides that error under `-Werror`, so the failed build passes a check.
- **Should make's `Entering directory` count toward a file?** Under a recursive make, `x/util.c` and
  `y/util.c` are both `util.c`. Their messages share a group, and one rule hides both.
- **Should normalizing replace a temporary object's name?** For `g++ -g l.cpp m.cpp`, ld says
  `multiple definition of 'dup'; /tmp/ccdXt1Mq.o:…`, with a new name in each build. If it's marked
  as a blocker, the next build lists it under `Not in this log:`, and shows the error as unmarked.
- **Should a run first check that it can save?** With `--rules no/dir/r`, every group is asked
  about, and only then does the save fail, with 3.

## 2027-01-07, a second look
Five more bugs: four in finding a log's messages, and one in normalizing them. None in rules,
blockers, the editor or saving. The program is the same as above, so those three are still open.

### What was tried
- Real logs of `make -j`, lld, the assembler, linker scripts, `-flto`, `-fanalyzer`, C++ concepts,
  cgo, `go test`, and Cargo in its short form and under `script`.
- Logs joined with `cat`, in each encoding, and a build script's own colors. Names that aren't ASCII.
- Whole words, capitals and stray letters at both menus. A dumb terminal, and one of 3 by 10 or of no
  size.
- An editor that's missing, or that deletes, empties or garbles its draft, and signals while it's
  open. A missing `TMPDIR`.
- A rules file that has another owner, or is a dangling link, a folder, a pipe or the log itself.
- A log of 4.5 GB took 7 seconds, and 1,000 accepted rules over 50,000 groups took 5. Patterns with
  40,000 stars, and texts of 1,000 lines, took under a second.

### Bugs
For 1, 2 and 3, the log begins with `util.c:1:17: warning: unused variable 'u' [-Wunused-variable]`.
Where a check passes, a saved rule hides that, so there's no warning about a log with no messages.

**1. A color that's ended by `tput sgr0` loses the next message, or changes its file.**
- Input: under `TERM=xterm`, a build script runs `tput bold; echo Building; tput sgr0`, and then
  rustc. `tput sgr0` prints `ESC ( B ESC [ m`, so the log goes on:

      ESC(BESC[merror[E0425]: cannot find value `x` in this scope
       --> m.rs:1:12

- Right answer: an E0425 error in `m.rs`, as a terminal shows. README.md says that a line's colors
  are removed. See also rule 7 of NOTES.md.
- What it did: the error is in no group. In rustc's real log only `aborting due to 1 previous error`
  was left, and without that line `--check` exits with 0. Before a line of GCC's or Go's, the same
  bytes give the file `(Butil.c` or `(Ba.go`, and the rule for `util.c` no longer matches.

**2. Joining logs that have byte order marks loses a message, or splits a group.**
- Input: `cat a.log b.log > all.log`, where each is UTF-16 with its mark, as Windows PowerShell
  writes, or each is UTF-8 with one. b.log is the two lines of rustc's above, with no colors.
- Right answer: the warning and the error, and `--check` exits with 1, as it does for b.log alone.
  The joined file is valid in its encoding, and rule 7 counts every finding once, under its own file.
- What it did: `Summary: 1 group = 1 hidden + 0 shown`, exit code 0 and no warning. And
  `cat a.log a.log` gives two groups of one message where one group of two is right. They look the
  same on screen, since one's file begins with U+FEFF. If that line has CI's time, the time becomes
  part of the file too.

**3. A finding about a notebook in Ruff's `concise` format is lost, and a check passes.**
- Input, hand-written since Ruff isn't at hand:

      nb.ipynb:cell 1:1:8: F401 [*] `os` imported but unused

- Right answer: an error, and `--check` exits with 1. README.md says that `concise` is read, and
  leaves out notebooks only for `full`. The line has a source position, and its path has no space.
- What it did: `Summary: 1 group = 1 hidden + 0 shown`, exit code 0 and no warning.

**4. Different names are merged if their digits follow `$` or a letter that isn't ASCII.**
- Input: GCC's log, in a UTF-8 locale, for `int f(void){ return 变量1 + 变量2 + a$1 + a$2; }`.
- Right answer: four groups. NOTES.md says that messages that differ only in a name are separate
  groups, and `x1` and `x2` are.
- What it did: two groups, `'变量<n>' undeclared` and `'a$<n>' undeclared`. So one name can't be a
  blocker while the other is ignored. rustc's `é1` and `é2` merge too, and `everywhere` on
  `'é1' undeclared` in a.c also marked and saved `'é2' undeclared` in b.c.

**5. MSVC's notes count as errors if they're labeled `message`.**
- Input, hand-written in the form that MSBuild gives a note in Visual Studio 2019:

      1>C:\p\a.cpp(7,3): error C2660: 'f': function does not take 1 arguments
      1>C:\p\a.h(2,6): message : see declaration of 'f'

- Right answer: 1 group, since NOTES.md says that notes aren't messages.
- What it did: 2 groups, with `C:\p\a.h: error: message : see declaration of 'f'`.

### For the owner to decide
Each was seen, and fits README.md and NOTES.md, but could hurt a user.

- **Should README.md tell users of `make -j` to add `-O`?** GNU ld writes a line in pieces, so other
  jobs' messages land inside it. A real `make -k -j8` with 40 failing links had 4,840 messages, of
  which 4,414 were found in one run and 4,607 in another, with no warning. Some get a file such as
  `p4.ow6.c`. With `-O`, all were right.
- **Should a menu take a letter that begins none of its answers?** On a terminal, `s` and Enter at
  `And this rule?` accepts the rule and saves it, though the user may have meant to skip. At a group,
  `d` marks a blocker, and `m` marks it everywhere. No answer can be undone within the run. From a
  pipe, `s` and `d` there are asked again.
- **Should a log that mixes UTF-8 and UTF-16 get a warning?** Windows PowerShell's `>>` makes one
  when it adds to another tool's log. Only the first part is read, whichever it is. If rules hide
  that part, a check exits with 0 and gives no warning.

# Reviews

## 2027-01-07, after `everywhere`
Three bugs, all in finding the messages in a log. None in `everywhere`, rules, blockers or saving.

### What was tried
- Real logs of GCC 12, GNU ld, gold, rustc, Cargo, Go and make, some in color. The other tools
  weren't at hand, so their lines below are hand-written.
- `everywhere` over several files, severities and no file, and then a rule that matches what it
  marked. The menus and vi on a terminal, with typing ahead, Esc, Ctrl-C and a closed window.
- 400 generated logs with odd spaces, controls and pattern characters. Each was answered with
  `everywhere`, and with the suggested rules, and then checked. Everything read back.
- A rules file that's behind a link, cut short, in CR LF, in UTF-16 or in a missing folder, and 30
  runs that save at once. A log from a pipe, and the program's own output as a log.
- A million messages in 50,000 groups, and lines of 400 KB. No run took over two seconds.

### Bugs
For 1 and 2, the log also has `util.c:1:17: warning: unused variable 'u' [-Wunused-variable]`, and a
saved rule hides that. So there's no warning about a log with no messages.

**1. Errors in `Makefile`, or in a script with no extension, are lost, and a check passes.**
- Input: any one of these lines. The first two are make 4.3's, for a recipe that's indented with
  spaces and for `$(error X is not set)`. The last is in Flake8's form.

      Makefile:2: *** missing separator.  Stop.
      Makefile:2: *** X is not set.  Stop.
      bin/deploy:3:1: F821 undefined name 'x'

- Right answer: an error in `Makefile` or `bin/deploy`, and `--check` exits with 1. NOTES.md says
  that a line with a source position but no label is an error, and gives
  `rules.mk:1: *** missing separator` as one that's shown. See also its rule 7.
- What it did: `Summary: 1 group = 1 hidden + 0 shown`, exit code 0 and no warning. So a real
  `make -k` that failed on a subfolder's Makefile passed the check. The same lines are found if the
  file is `rules.mk` or `./bin/deploy`.

**2. Go's errors with no position are lost, and a check passes.**
- Input: what `go build` 1.26 prints for an import cycle, in which the indents are tabs:

      package ex/a
          imports ex/b from a.go
          imports ex/a from b.go: import cycle not allowed

  or for a program with no `main`:

      # ex/b
      runtime.main_main·f: function main is undeclared in the main package

- Right answer: an error for each, and `--check` exits with 1. README.md says that Go's messages are
  read, and NOTES.md that a message is an error or a warning "with or without a place". Each is the
  only sign in the log that the build failed.
- What it did: `Summary: 1 group = 1 hidden + 0 shown`, exit code 0 and no warning.

**3. gold's notes, and an older make's reports of failed commands, count as errors.**
- Input: `gcc -fuse-ld=gold p.o q.o`, where both define `d`:

      /usr/bin/ld.gold: error: q.o: multiple definition of 'd'
      /usr/bin/ld.gold: p.o: previous definition here
      collect2: error: ld returned 1 exit status

- Right answer: 2 groups. The second line only explains the first, and NOTES.md says that notes and
  make's reports of failed commands aren't messages.
- What it did: 3 groups, with `error: p.o: previous definition here`. It also makes errors of gold's
  `the vtable symbol may be undefined because…`, and of this hand-written line in make 4.1's form:
  `CMakeFiles/x.dir/build.make:62: recipe for target 'a.o' failed`.

### For the owner to decide
Each was seen, and fits README.md and NOTES.md, but could hurt a user.

- **Should a check pass when make reports a failure?** `make: *** No rule to make target 'a.c'`
  isn't a message. If rules hide the rest of the log, a check exits with 0 and gives no warning.
- **Should a message be found after any other prefix?** README.md says that such a prefix "may
  become part of the file". But one with `: ` or `|` loses the message, with no warning unless all
  are lost. Examples are `web:build: `, `web-1  | `, and the `vet: ` that `go vet` puts before a
  compile error in a test.
- **Should a rule for a warning hide it once it's an error?** A rule that was saved for
  `-Wunused-variable` hides that error under `-Werror`, so the failed build passes a check.
- **Should make's `Entering directory` count toward a file?** Under a recursive make, `x/util.c` and
  `y/util.c` are both `util.c`. Their messages share a group, and one rule hides both.
- **Should normalizing replace a temporary object's name?** For `g++ -g l.cpp m.cpp`, ld says
  `multiple definition of 'dup'; /tmp/ccdXt1Mq.o:…`, with a new name in each build. If it's marked
  as a blocker, the next build lists it under `Not in this log:`, and shows the error as unmarked.
- **Should a run first check that it can save?** With `--rules no/dir/r`, every group is asked
  about, and only then does the save fail, with 3.

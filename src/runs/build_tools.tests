// Logs of compilers, linkers and make.
import server/scenarios { CommandResult, run_command, write_file }
import /src/main { answer, unused_in_util, with_tool }
import ./screens { groups_in, in_short }

test "gold's messages merge under their source, whichever object and symbol they name"
    with scenarios {
  log = """
    /tmp/ccxeVSU2.o:l.c:function h: error: undefined reference to 'g'
    /tmp/ccxeVSU2.o:l.c:p: error: undefined reference to 'g'
    x.o:l.c:function main: error: undefined reference to 'g'
    libm2.a(m.o):m.cc:function ns::A::operator()(std::vector<int, std::allocator<int> >): error: undefined reference to 'k(int)'
    libm2.a(m.o):m.cc:function ns::f(int): error: undefined reference to 'k(int)'
    collect2: error: ld returned 1 exit status

    """
  with_tool(() => {
    expect groups_in(log) == """
      Found 3 groups (6 messages).
      Group 1 of 3: 3 errors | l.c | (none) | undefined reference to 'g'
        /tmp/ccxeVSU2.o:l.c:function h: error: undefined reference to 'g'
      Group 2 of 3: 2 errors | m.cc | (none) | undefined reference to 'k(int)'
        libm2.a(m.o):m.cc:function ns::A::operator()(std::vector<int, std::allocator<int> >): error: undefined reference to 'k(int)'
      Group 3 of 3: 1 error | collect2 | (none) | ld returned <n> exit status
        collect2: error: ld returned 1 exit status
      """
  })
}

test "make's own errors fail a check" with scenarios {
  with_tool(() => {
    write_file(".triage-ignore", unused_in_util)
    write_file(
      "log",
      """
        util.c:1:17: warning: unused variable 'u' [-Wunused-variable]
        make[1]: Entering directory '/p/x'
        Makefile:2: *** missing separator.  Stop.
        make[1]: Leaving directory '/p/x'
        make: *** [Makefile:3: x] Error 2
        make[1]: *** No rule to make target 'a.c', needed by 'a.o'.
        make[1]: Target 'all' not remade because of errors.
        lib/GNUmakefile:14: *** X is not set.  Stop.
        make[1]: *** docs: No such file or directory.  Stop.
        rules.mk:7: *** missing separator.  Stop.
        Makefile:9: *** missing separator.  Stop.

        """,
    )
    expect run_command("log --check") == CommandResult {
      exit_code: 1,
      stdout: """
        Found 6 groups (7 messages). Saved rules hide 1 group (1 message).

        Summary: 6 groups = 1 hidden + 5 shown
        Shown: 0 blockers, 0 skipped, 5 not reached
        Not reached:
          2 x Makefile: error: *** missing separator. Stop.
            Makefile:2: *** missing separator.  Stop.
          1 x make[1]: error: *** No rule to make target 'a.c', needed by 'a.o'.
            make[1]: *** No rule to make target 'a.c', needed by 'a.o'.
          1 x lib/GNUmakefile: error: *** X is not set. Stop.
            lib/GNUmakefile:14: *** X is not set.  Stop.
          1 x make[1]: error: *** docs: No such file or directory. Stop.
            make[1]: *** docs: No such file or directory.  Stop.
          1 x rules.mk: error: *** missing separator. Stop.
            rules.mk:7: *** missing separator.  Stop.

        """,
    }
  })
}

test "a check passes over lines that only look like make's or Go's errors" with scenarios {
  with_tool(() => {
    write_file(".triage-ignore", unused_in_util)
    write_file(
      "log",
      """
        util.c:1:17: warning: unused variable 'u' [-Wunused-variable]
        12:30:45: started
        localhost:8080: listening
        Makefile:5: building for x86
        make: *** [Makefile:2: all] Error 1
        make[2]: *** Waiting for unfinished jobs....
        make: *** Deleting file 'a.o'
            Makefile:2: *** missing separator.  Stop.
        the log says: *** all is well.  Stop.
        go: downloading ex/c v1.2.0
        package ex/a
        \timports ex/b from a.go
            4 | // imports ex/a from b.go: import cycle not allowed

        """,
    )
    expect run_command("log --check") == CommandResult {
      exit_code: 0,
      stdout: """
        Found 1 group (1 message). Saved rules hide 1 group (1 message).

        Summary: 1 group = 1 hidden + 0 shown
        Shown: 0 blockers, 0 skipped, 0 not reached

        """,
    }
  })
}

test "Go's import cycle and missing main fail a check" with scenarios {
  with_tool(() => {
    write_file(".triage-ignore", unused_in_util)
    write_file(
      "log",
      """
        util.c:1:17: warning: unused variable 'u' [-Wunused-variable]
        package ex/a
        \timports ex/b from a.go
        \timports ex/a from b.go: import cycle not allowed
        # ex/c
        package ex/c
        \timports ex/d from c_test.go
        \timports ex/c from d.go: import cycle not allowed in test
        FAIL\tex/c [setup failed]
        # ex/cmd/x
        runtime.main_main·f: function main is undeclared in the main package
        # ex/cmd/y
        runtime.main_main·f: function main is undeclared in the main package

        """,
    )
    expect run_command("log --check") == CommandResult {
      exit_code: 1,
      stdout: """
        Found 4 groups (5 messages). Saved rules hide 1 group (1 message).

        Summary: 4 groups = 1 hidden + 3 shown
        Shown: 0 blockers, 0 skipped, 3 not reached
        Not reached:
          1 x error: imports ex/a from b.go: import cycle not allowed
            imports ex/a from b.go: import cycle not allowed
          1 x error: imports ex/c from d.go: import cycle not allowed in test
            imports ex/c from d.go: import cycle not allowed in test
          2 x error: runtime.main_main·f: function main is undeclared in the main package
            runtime.main_main·f: function main is undeclared in the main package

        """,
    }
  })
}

test "make's and Go's errors are marked and hidden as any others, behind any prefix"
    with scenarios {
  with_tool(() => {
    write_file(".triage-ignore", unused_in_util)
    write_file(
      "log",
      """
        \u{feff}2027-01-07T15:07:00Z util.c:1:17: warning: unused variable 'u' [-Wunused-variable]
        \u{1b}(B\u{1b}[m2027-01-07T15:07:00Z make[1]: *** No rule to make target 'a.c', needed by 'a.o'.
        2027-01-07T15:07:00Z package ex/a
        2027-01-07T15:07:00Z \timports ex/b from a.go
        2027-01-07T15:07:00Z \timports ex/a from b.go: import cycle not allowed
        \u{feff}##[error]Makefile:2: *** X is not set.  Stop.

        """,
    )
    expect in_short(answer("b b r a", "EDITOR= log")) == """
      Found 4 groups (4 messages). Saved rules hide 1 group (1 message).
      Group 1 of 4: 1 error | make[1] | (none) | *** No rule to make target 'a.c', needed by 'a.o'.
        make[1]: *** No rule to make target 'a.c', needed by 'a.o'.
      Group 2 of 4: 1 error | (none) | (none) | imports ex/a from b.go: import cycle not allowed
        imports ex/a from b.go: import cycle not allowed
      Group 3 of 4: 1 error | Makefile | (none) | *** X is not set. Stop.
        Makefile:2: *** X is not set.  Stop.
      Set VISUAL or EDITOR to edit rules. This is the suggested one.

      The rule
        file: Makefile
        code:
        message: \\*\\*\\* X is not set. Stop.
      would hide 1 group (1 message):
        1 x Makefile: error: *** X is not set. Stop.
      And this rule? [a]ccept, [r]evise, [d]iscard

      Summary: 4 groups = 2 hidden + 2 shown
      Shown: 2 blockers, 0 skipped, 0 not reached
      Blockers:
        1 x make[1]: error: *** No rule to make target 'a.c', needed by 'a.o'.
        1 x error: imports ex/a from b.go: import cycle not allowed
      New rule:
        file: Makefile
        code:
        message: \\*\\*\\* X is not set. Stop.
      Saved 1 rule to .triage-ignore
      Saved 2 blockers to .triage-ignore

      """

    write_file(
      "log",
      """
        util.c:1:17: warning: unused variable 'u' [-Wunused-variable]
        Makefile:5: *** X is not set.  Stop.
        Makefile:6: *** Y is not set.  Stop.
        make[1]: *** No rule to make target 'a.c', needed by 'a.o'.

        """,
    )
    expect run_command("log --check") == CommandResult {
      exit_code: 1,
      stdout: """
        Found 4 groups (4 messages). Saved rules hide 2 groups (2 messages).
        Saved blockers: 1 in this log, 1 not in this log.

        Summary: 4 groups = 2 hidden + 2 shown
        Shown: 1 blocker, 0 skipped, 1 not reached
        Blockers:
          1 x make[1]: error: *** No rule to make target 'a.c', needed by 'a.o'.
            make[1]: *** No rule to make target 'a.c', needed by 'a.o'.
        Not reached:
          1 x Makefile: error: *** Y is not set. Stop.
            Makefile:6: *** Y is not set.  Stop.
        Not in this log:
          imports ex/a from b.go: import cycle not allowed

        """,
    }
  })
}

test "the linker's and the compilers' messages are told from lines that look like them"
    with scenarios {
  with_tool(() => {
    write_file(
      "log",
      """
        /usr/bin/ld: Scrt1.o: in function `_start':
        (.text+0x17): undefined reference to `main'
        /usr/bin/ld: cc2.o: in function `f':
        /my proj/l.c:2: undefined reference to `h'
        /usr/bin/ld: cc2.o:/my proj/l.c:1: undefined reference to `h'
        arm-none-eabi-ld: cannot find -lz
        a.cpp:9:4:   required from here
        Error Handling/e.c:1:16: error: 'y' undeclared
        Error Handling/e.c:1:16: note: each undeclared identifier is reported only once
        12345 | a.c:1: error: in a comment
        sub/my file.go:2:11: undefined: y
        2027/01/07 12:00:00 main.go:12: listening
        my app/m.py:1:80: E501 line too long
        cl : Command line warning D9025 : overriding '/W3' with '/W4'
          a.c:7: warning: nested

        """,
    )
    expect run_command("log --check") == CommandResult {
      exit_code: 1,
      stdout: """
        Found 8 groups (9 messages).

        Summary: 8 groups = 0 hidden + 8 shown
        Shown: 0 blockers, 0 skipped, 8 not reached
        Not reached:
          1 x error: undefined reference to 'main'
            (.text+0x17): undefined reference to `main'
          2 x /my proj/l.c: error: undefined reference to 'h'
            /my proj/l.c:2: undefined reference to `h'
          1 x arm-none-eabi-ld: error: cannot find -lz
            arm-none-eabi-ld: cannot find -lz
          1 x Error Handling/e.c: error: 'y' undeclared
            Error Handling/e.c:1:16: error: 'y' undeclared
          1 x sub/my file.go: error: undefined: y
            sub/my file.go:2:11: undefined: y
          1 x my app/m.py: error: line too long [E501]
            my app/m.py:1:80: E501 line too long
          1 x cl: warning: overriding '/W3' with '/W4' [D9025]
            cl : Command line warning D9025 : overriding '/W3' with '/W4'
          1 x a.c: warning: nested
            a.c:7: warning: nested

        """,
    }
  })
}

test "rustc's text is joined, and its suggestion goes on past tput sgr0 but not a color"
    with scenarios {
  with_tool(() => {
    write_file(
      "log",
      """
        warning: use of deprecated function `old`: line one
                 line two
         --> src/main.rs:6:21
          |
        help: consider removing the borrow
           |
        11 -     f(&1); // TODO: warning: slow
        11 +     f(1); // TODO: warning: slow
        \u{1b}(B\u{1b}[m
        12 - b.c:1: error: still the suggestion
        \u{1b}[0m
        1 - intro/a.c:1:2: error: no
        [3/9]\r\u{1b}[01m\u{1b}[Kb.c:2:22:\u{1b}[m\u{1b}[K warning: a\tb\u{8} [\u{1b}]8;;https://example.org\u{7}-Wall\u{1b}]8;;\u{7}]

        """,
    )
    expect run_command("log --check") == CommandResult {
      exit_code: 1,
      stdout: """
        Found 3 groups (3 messages).

        Summary: 3 groups = 0 hidden + 3 shown
        Shown: 0 blockers, 0 skipped, 3 not reached
        Not reached:
          1 x 1 - intro/a.c: error: no
            1 - intro/a.c:1:2: error: no
          1 x src/main.rs: warning: use of deprecated function 'old': line one line two
            src/main.rs:6:21: warning: use of deprecated function `old`: line one line two
          1 x b.c: warning: a b\u{fffd} [-Wall]
            b.c:2:22: warning: a b\u{fffd} [-Wall]

        """,
    }
  })
}

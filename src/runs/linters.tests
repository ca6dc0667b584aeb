// Logs of ESLint, Ruff, Flake8 and Pylint.
import server/scenarios { CommandResult, run_command, write_file }
import /src/main { with_tool }
import ./screens { groups_in }

test "ESLint's rows are grouped under the file above them" with scenarios {
  log = """

    > app@1.0.0 lint
    > eslint .

    /p/src/app.js
       1:10  error    'foo' is defined but never used  no-unused-vars
       3:1   warning  Unexpected console statement     no-console
      19:1   warning  Unexpected console statement     no-console

    /p/src/my page.js
      7:3  error  Parsing error: Unexpected token )

    ✖ 4 problems (2 errors, 2 warnings)
      1 error and 0 warnings potentially fixable with the `--fix` option.

    """
  with_tool(() => {
    expect groups_in(log) == """
      Found 3 groups (4 messages).
      Group 1 of 3: 1 error | /p/src/app.js | no-unused-vars | 'foo' is defined but never used
        /p/src/app.js:1:10  error    'foo' is defined but never used  no-unused-vars
      Group 2 of 3: 1 error | /p/src/my page.js | (none) | Parsing error: Unexpected token )
        /p/src/my page.js:7:3  error  Parsing error: Unexpected token )
      Group 3 of 3: 2 warnings | /p/src/app.js | no-console | Unexpected console statement
        /p/src/app.js:3:1   warning  Unexpected console statement     no-console
      """
  })
}

test "a rule can hide ESLint's code, in a log that has colors and a compiler too" with scenarios {
  log = """
    a.c:3:9: warning: unused variable 'x' [-Wunused-variable]\r
    \r
    \u{1b}[0m\u{1b}[4m/p/a.ts\u{1b}[24m\u{1b}[0m\r
    \u{1b}[0m  \u{1b}[2m2:9\u{1b}[22m  \u{1b}[33mwarning\u{1b}[39m  Unexpected any. Specify a different type  \u{1b}[2m@typescript-eslint/no-explicit-any\u{1b}[22m\u{1b}[0m\r
    \u{1b}[0m  \u{1b}[2m5:1\u{1b}[22m  \u{1b}[31merror\u{1b}[39m    Expected indentation of 2 spaces          \u{1b}[2mindent\u{1b}[22m\u{1b}[0m\r
    \r
    /p/b.ts\r
      4:9  warning  Unexpected any. Specify a different type  @typescript-eslint/no-explicit-any\r

    """
  with_tool(() => {
    expect groups_in(log, rules: "file: *\ncode: @typescript-eslint/*\nmessage: *\n") == """
      Found 4 groups (4 messages). Saved rules hide 2 groups (2 messages).
      Group 1 of 4: 1 error | /p/a.ts | indent | Expected indentation of <n> spaces
        /p/a.ts:5:1  error    Expected indentation of 2 spaces          indent
      Group 2 of 4: 1 warning | a.c | -Wunused-variable | unused variable 'x'
        a.c:3:9: warning: unused variable 'x' [-Wunused-variable]
      """
  })
}

test "Ruff's full form has its place on the next line" with scenarios {
  log = """
    F401 [*] `os` imported but unused
     --> app/main.py:1:8
      |
    1 | import os
      |        ^^
    2 | def f(x: int): return x
      |
    help: Remove unused import: `os`

    invalid-syntax: Expected an expression
      --> app/bad.py:12:5
       |
    12 | x = 
       |     ^
       |

    Found 2 errors.
    [*] 1 fixable with the `--fix` option.

    """
  with_tool(() => {
    expect groups_in(log) == """
      Found 2 groups (2 messages).
      Group 1 of 2: 1 error | app/main.py | F401 | 'os' imported but unused
        app/main.py:1:8: F401 [*] `os` imported but unused
      Group 2 of 2: 1 error | app/bad.py | invalid-syntax | Expected an expression
        app/bad.py:12:5: invalid-syntax: Expected an expression
      """
  })
}

test "a rule can hide Flake8's code, and Pylint's is shown" with scenarios {
  log = """
    app/main.py:10:80: E501 line too long (88 > 79 characters)
    app/main.py:14:80: E501 line too long (102 > 79 characters)
    app/types.pyi:2:80: E501 line too long (80 > 79 characters)
    ************* Module app.main
    app/main.py:3:0: W0611: Unused import os (unused-import)

    Your code has been rated at 5.00/10 (previous run: 5.00/10, +0.00)

    """
  with_tool(() => {
    expect groups_in(log, rules: "file: *\ncode: E501\nmessage: *\n") == """
      Found 3 groups (4 messages). Saved rules hide 2 groups (3 messages).
      Group 3 of 3: 1 error | app/main.py | W0611 | Unused import os (unused-import)
        app/main.py:3:0: W0611: Unused import os (unused-import)
      """
  })
}

test "a finding is one group in Flake8's form and in both of Ruff's" with scenarios {
  log = """
    ./app/main.py:1:1: F401 'os' imported but unused
    app/main.py:1:8: F401 [*] `os` imported but unused
    F401 [*] `os` imported but unused
     --> app/main.py:1:8

    """
  with_tool(() => {
    expect groups_in(log) == """
      Found 1 group (3 messages).
      Group 1 of 1: 3 errors | app/main.py | F401 | 'os' imported but unused
        ./app/main.py:1:1: F401 'os' imported but unused
      """
  })
}

test "a word that only looks like a linter's code stays in the message" with scenarios {
  log = """
    a.go:3:6: SHA256 redeclared in this block
    a.py:2:1: T12 is too short a code
    a.py:7: error: X509 has no attribute "pem"  [attr-defined]
    E501 is a code that this project leaves on

    """
  with_tool(() => {
    expect groups_in(log) == """
      Found 3 groups (3 messages).
      Group 1 of 3: 1 error | a.go | (none) | SHA256 redeclared in this block
        a.go:3:6: SHA256 redeclared in this block
      Group 2 of 3: 1 error | a.py | (none) | T12 is too short a code
        a.py:2:1: T12 is too short a code
      Group 3 of 3: 1 error | a.py | attr-defined | X509 has no attribute "pem"
        a.py:7: error: X509 has no attribute "pem"  [attr-defined]
      """
  })
}

test "a linter's findings in a script with no extension fail a check" with scenarios {
  with_tool(() => {
    write_file(".triage-ignore", "file: *\ncode: E501\nmessage: *\n")
    write_file(
      "log",
      """
        bin/deploy:3:1: F821 undefined name 'x'
        ./bin/deploy:9:5: F821 undefined name 'x'
        manage:10:80: E501 line too long (88 > 79 characters)
        v1.2/run:3:0: W0611: Unused import os (unused-import)
        a.go:3:6: SHA256 redeclared in this block

        """,
    )
    expect run_command("log --check") == CommandResult {
      exit_code: 1,
      stdout: """
        Found 4 groups (5 messages). Saved rules hide 1 group (1 message).

        Summary: 4 groups = 1 hidden + 3 shown
        Shown: 0 blockers, 0 skipped, 3 not reached
        Not reached:
          2 x bin/deploy: error: undefined name 'x' [F821]
            bin/deploy:3:1: F821 undefined name 'x'
          1 x v1.2/run: error: Unused import os (unused-import) [W0611]
            v1.2/run:3:0: W0611: Unused import os (unused-import)
          1 x a.go: error: SHA256 redeclared in this block
            a.go:3:6: SHA256 redeclared in this block

        """,
    }
  })
}

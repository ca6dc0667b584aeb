#!/bin/sh
# Loads 1,200,000 linter findings: 400,000 from ESLint, and as many in each of Ruff's two forms.
set -eu

awk 'BEGIN {
  for (file = 0; file < 200; file++) {
    printf "\n/p/f%d.js\n", file
    for (i = 0; i < 2000; i++) printf "  %d:1  warning  v%d is unused  no-unused-vars\n", i, i % 100
    for (i = 0; i < 2000; i++) {
      printf "F401 [*] `v%d` is unused\n --> f%d.py:%d:8\n  |\n1 | import v\n\n", i % 100, file, i
      printf "./f%d.py:%d:8: F401 `v%d` is unused\n", file, i, i % 100
    }
  }
}' > build.log
printf 'file: *\ncode: F401\nmessage: *\n' > .triage-ignore

"$PROGRAM" build.log < /dev/null > out
grep -qxF 'Found 40,000 groups (1,200,000 messages). Saved rules hide 20,000 groups (800,000 messages).' out

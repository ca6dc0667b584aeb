#!/bin/sh
# Walks through a million messages in 50,000 groups, with 200 saved rules.
set -eu

awk 'BEGIN {
  for (i = 0; i < 1000000; i++)
    printf "src/f%d.c:%d:1: warning: \047v%d\047 needs %d bytes [-Wsize]\n", i % 500, i, i / 500 % 100, i
}' > build.log
awk 'BEGIN { for (i = 0; i < 200; i++) printf "file: */f%d.c\ncode: -Wsize\nmessage: *\n", i }' \
  > .triage-ignore

{ printf 'b\nr\na\n'; yes s | head -n 30000; } | VISUAL=true "$PROGRAM" build.log > out
grep -qxF 'Found 50,000 groups (1,000,000 messages). Saved rules hide 20,000 groups (400,000 messages).' out
grep -qxF 'Summary: 50,000 groups = 20,100 hidden + 29,900 shown' out
grep -qxF 'Shown: 1 blocker, 29,899 skipped, 0 not reached' out

#!/bin/sh
# Marks all 50,000 groups of a million messages with 100 answers, each of which covers 500 files.
set -eu

awk 'BEGIN {
  for (i = 0; i < 1000000; i++)
    printf "f%d.c:%d:1: warning: v%d is unused [-Wunused]\n", i / 100 % 500, i, i % 100
}' > build.log

yes e | head -n 100 | "$PROGRAM" build.log > out
test "$(grep -cxF 'Marked 500 groups (10,000 messages):' out)" = 100
test "$(tail -n 1 out)" = 'Saved 50,000 blockers to .triage-ignore'

# The log is in the order of its files, but the blockers are saved as they were listed.
sed -n '/^Summary/q; s/^  20 x //p' out > listed
awk '/^blocker-file/ { file = $2 }
  /^blocker-message/ { printf "%s: warning: %s is unused [-Wunused]\n", file, $2 }' \
  .triage-ignore | cmp - listed
test "$(sort -u listed | wc -l)" -eq 50000

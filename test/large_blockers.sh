#!/bin/sh
# Marks all 50,000 groups of a million messages, and then checks a build that has half of them.
set -eu

# Prints the messages of the 500 files from number $1 on.
build() {
  awk -v first="$1" 'BEGIN {
    for (i = 0; i < 1000000; i++)
      printf "f%d.c:%d:1: warning: v%d is unused [-Wunused]\n", first + i % 500, i, i / 500 % 100
  }'
}

build 0 > build.log
yes b | head -n 50000 | "$PROGRAM" build.log > out
test "$(tail -n 1 out)" = 'Saved 50,000 blockers to .triage-ignore'

# These rules match 10,000 blockers that are in the next log, and as many that aren't.
awk 'BEGIN { for (i = 150; i < 350; i++) printf "file: f%d.c\ncode: *\nmessage: *\n", i }' \
  >> .triage-ignore
cp .triage-ignore before

build 250 > build.log
code=0
"$PROGRAM" build.log --check > out 2> errors || code=$?
test "$code" = 1
grep -qxF 'Saved blockers: 25,000 in this log, 25,000 not in this log.' out
grep -qxF 'Shown: 25,000 blockers, 0 skipped, 25,000 not reached' out
test "$(grep -c '^    f' out)" = 50000
test "$(grep -c '^  20 x f' errors)" = 10000
test "$(grep -c '^  f' errors)" = 10000
cmp before .triage-ignore

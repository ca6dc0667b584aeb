#!/bin/sh
# Accepts a rule, and then loses the reader of the built program's output, through a real pipe.
set -eu

# Walking through these prints far more than a pipe holds.
awk 'BEGIN { for (i = 0; i < 50000; i++) printf "f%d.c:1: error: wrong\n", i }' > build.log
{ printf 'rule\naccept\n'; yes skip | head -n 50000; } > answers
printf 'file: f0.c\ncode:\nmessage: wrong\n' > expected
export VISUAL=true

# The reader leaves, as head does.
{ "$PROGRAM" build.log < answers 2> errors || echo $? > code; } | sed '/^Group 2 of/q' > out
test "$(cat code)" = 141
test ! -s errors
diff expected .triage-ignore

# It leaves a check too.
{ "$PROGRAM" build.log --check 2> errors || echo $? > check_code; } | head -n 1 > out
test "$(cat check_code)" = 141
test ! -s errors

# The output fills up at the summary, which lists the rule with its long pattern once more.
awk 'BEGIN { printf "a.c:1: error: "; for (i = 0; i < 2000; i++) printf "x"; print "" }' > long.log
printf 'rule\naccept\n' > accept
"$PROGRAM" long.log --rules roomy < accept > out
blocks=$(($(wc -c < out) / 512 - 1))
code=0
(trap '' XFSZ; ulimit -f "$blocks"; "$PROGRAM" long.log --rules cramped < accept > out 2> errors) \
  || code=$?
grep -q '^Summary' out
test "$code" = 2
test "$(grep -c '^triage: .*standard output' errors)" = 1
diff roomy cramped

# Nothing can be printed at all, so no rule is accepted without its preview.
[ -w /dev/full ] || exit 0
rm .triage-ignore
code=0
"$PROGRAM" build.log < answers > /dev/full 2> errors || code=$?
test "$code" = 2
test "$(grep -c '^triage: .*standard output' errors)" = 1
test ! -e .triage-ignore

# A check that can't print doesn't pass, even though a rule hides every group.
printf 'file: *\ncode: *\nmessage: *\n' > everything
code=0
"$PROGRAM" build.log --check --rules everything > /dev/full 2> errors || code=$?
test "$code" = 2
test "$(grep -c '^triage: .*standard output' errors)" = 1

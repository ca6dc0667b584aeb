#!/bin/sh
# Runs the built program, $PROGRAM, in an empty folder.
set -eu

printf 'gcc -c a.c\na.c:1:5: error: no\n' > log
echo blocker | "$PROGRAM" log > out
grep -qxF '  1 x a.c: error: no' out

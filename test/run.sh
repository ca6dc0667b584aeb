#!/bin/sh
# Runs the built program, $PROGRAM, in an empty folder.
set -eu

printf 'gcc -c a.c\na.c:1:5: error: no\n' > log
test "$("$PROGRAM" log)" = '1 a.c:1:5: error: no'

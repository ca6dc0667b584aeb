#!/bin/sh
# Checks a million errors of make, Go and Flake8, each after tput sgr0 and a byte order mark.
set -eu

awk 'BEGIN {
  seam = "\033(B\033[m\357\273\277"
  for (i = 0; i < 250000; i++) {
    printf "%sd%d/Makefile:%d: *** X is not set.  Stop.\n", seam, i % 10000, i
    printf "%smake[1]: *** No rule to make target \047a%d.c\047.\n", seam, i % 10000
    printf "%s\timports ex/a from b%d.go: import cycle not allowed\n", seam, i % 10000
    printf "%sbin/run%d:%d:1: F821 undefined name\n", seam, i % 10000, i
  }
}' > build.log
printf 'file: bin/*\ncode: F821\nmessage: *\n' > .triage-ignore

status=0
"$PROGRAM" build.log --check > out || status=$?
test "$status" = 1
grep -qxF 'Found 40,000 groups (1,000,000 messages). Saved rules hide 10,000 groups (250,000 messages).' out

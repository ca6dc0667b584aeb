#!/bin/sh
# Loads a million messages in UTF-16, each with every prefix and a project.
set -eu

{
  printf '\377\376'
  awk 'BEGIN {
    for (i = 0; i < 1000000; i++) {
      printf "2027-01-07T15:07:00.%07dZ ##[warning]  %d>", i, i % 7
      printf "f%d.h(%d,9): warning C4101: v%d [p%d.vcxproj]\r\n", i % 500, i, i / 500 % 100, i % 7
    }
  }' | iconv -f UTF-8 -t UTF-16LE
} > build.log
printf 'file: f1.h\ncode: C4101\nmessage: *\n' > .triage-ignore

"$PROGRAM" build.log < /dev/null > out 2> errors
grep -qxF 'Found 50,000 groups (1,000,000 messages). Saved rules hide 100 groups (2,000 messages).' out
test ! -s errors

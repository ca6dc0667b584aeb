#!/bin/sh
# Accepts a rule, and then stops the built program while nobody reads its output, as under a pager.
set -eu

# Walking through these prints far more than a pipe holds.
awk 'BEGIN { for (i = 0; i < 50000; i++) printf "f%d.c:1: error: wrong\n", i }' > build.log
printf 'file: f0.c\ncode:\nmessage: wrong\n' > expected
export VISUAL=true

# Gives the answers on standard input, reads as far as the line $1, and then sends SIGTERM.
stop_while_stalled() {
  rm -f .triage-ignore output
  cat > answers
  mkfifo output
  "$PROGRAM" build.log < answers > output 2> errors &
  program=$!
  exec 3< output
  sed "/^$1/q" <&3 > /dev/null
  sleep 1  # This lets the pipe fill up.
  kill -TERM "$program"

  tries=0
  until [ -f .triage-ignore ] || [ "$tries" -ge 150 ]; do sleep 0.1; tries=$((tries + 1)); done
  exec 3<&-
  code=0
  wait "$program" || code=$?
  diff expected .triage-ignore
  test "$code" = 143
}

# It stalls between two short prints.
{ printf 'rule\naccept\n'; yes skip | head -n 50000; } | stop_while_stalled 'Group 2 of'

# It stalls partway through a long preview, of a second rule that matches every group.
cat > editor.sh <<'END'
grep -qxF 'file: f0.c' "$1" || printf 'file: *\ncode: *\nmessage: *\n' > "$1"
END
export VISUAL='sh editor.sh'
printf 'rule\naccept\nrule\naccept\n' | stop_while_stalled 'would hide 49,999'

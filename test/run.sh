#!/bin/sh
# Runs the built program, $PROGRAM, with a real editor process. It starts in an empty folder.
set -eu

expect_line() {
  grep -qxF -- "$1" out || { echo "expected '$1', but got:"; cat out; exit 1; }
}

cat > build.log <<'END'
src/net.c:14:3: error: 'sock' undeclared
vendor/zip.c:10:7: warning: unused variable 'n' [-Wunused-variable]
vendor/zip.c:52:7: warning: unused variable 'n' [-Wunused-variable]
vendor/tar.c:31:9: warning: unused variable 'len' [-Wunused-variable]
END

# The first edit would hide the blocker. The second is limited to vendor/.
cat > editor.sh <<'END'
if grep -qxF 'file: *' "$1"; then file='vendor/*'; else file='*'; fi
printf 'file: %s\ncode: *\nmessage: *\n' "$file" > "$1"
END

mkdir drafts
export TMPDIR="$PWD/drafts" VISUAL='sh editor.sh'
printf '%s\n' blocker rule revise accept | "$PROGRAM" build.log > out
expect_line 'Refused: it would hide these blockers:'
expect_line 'Summary: 3 groups = 2 hidden + 1 shown'
diff - .triage-ignore <<'END'
file: vendor/*
code: *
message: *

blocker-file: src/net.c
blocker-code:
blocker-message: 'sock' undeclared
END
test -z "$(ls -A drafts)"

"$PROGRAM" build.log < /dev/null > out
expect_line 'Found 3 groups (4 messages). Saved rules hide 2 groups (3 messages).'
expect_line 'Saved blockers: 1 in this log, 0 not in this log.'

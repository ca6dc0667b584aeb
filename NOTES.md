# Notes

## Open questions
None.

## Rules that must always hold
1. A group's count is the number of raw messages merged into it, and every message is in exactly
   one group.
2. A rule that I save matches the group that was on screen when I wrote it.
3. A blocker that I marked stays one in every later run, until I delete it. No rule hides it, and no
   rule that matches it is accepted.
4. The hidden groups and the groups still shown add up to all the groups.
5. A group is hidden only if a rule matches it, and a new rule hides just what I was shown that it
   would.
6. The rules that I accepted and the blockers that I marked are saved. Saving loses no rule or
   blocker, even another run's, and changes nothing already in the file.
7. Every finding in a form that README.md lists is counted exactly once, under its own file and
   code, whatever other tools wrote to the same log. So a check fails unless a rule hides it.
8. Adding the prefixes that README.md lists to any lines of a log that has none, or saving it as
   UTF-16, changes nothing that I see.
9. A log with no messages always gets a warning that says so, and no other log does.
10. A check changes nothing, and passes only if rules hide every group.
11. `everywhere` never marks a group whose code or message differs from the one on screen.
12. The groups that `everywhere` lists are exactly those that it marked, and each is saved once.
13. Adding what `tput sgr0` prints anywhere in a line, or a byte order mark at any line's start,
    changes nothing that I see.
14. Typed text that begins no answer never accepts a rule or marks a blocker.

## Other rules
- A message is an error or a warning, with or without a place. Notes, source excerpts and make's
  reports of failed commands aren't messages. A line with a source position but no label, as Go
  prints, is an error if its path has a dot.
- make's warnings and its other errors are shown if they have a compiler's form, as
  `make: warning: …` and `rules.mk:1: *** missing separator` do.
- A message has to begin what's left of its line after the prefixes. An indented line counts only if
  it has both a position and a label, as ESLint's rows do, or ends Go's import cycle.
- `tput sgr0` is removed in vt220's and rxvt's forms too: `ESC [ m ESC ( B`, and `ESC [ 0 m` and
  0x0F. A line of only that is as an empty one, but a line of only other colors parts its neighbors.
- A byte order mark is still at a line's start after `tput sgr0`, but not after another color or a
  prefix.
- A time is known by its shape, so its date needn't exist. A tab isn't a space in a prefix.
- MSBuild's project is dropped from any tool's message, before a code is looked for at its end.
- If rustc gives a text of several lines and then its place, the lines are joined by spaces. Of any
  other text, only the first line is read.
- An unlabeled line whose path has a space is a message only if it's GNU ld's, has a Python linter's
  code, or has a line and a column in a `.go` file.
- The letter in a script's name may be of any alphabet.
- A message that names no source file is filed under its tool, as in `collect2`, or under no file.
  GNU ld's may be filed under an object, if that's given with a position or before a label.
- `.`, `..` and doubled separators in a file's path are resolved by spelling. A path with any `\` is
  taken for Windows's, and has `\` between all its names.
- `-Werror=x` is the code `-Wx`. A warning that has no code gets the code `-Werror` under that flag.
- Normalizing removes colors, evens out spacing and quotation marks, and replaces decimal and `0x`
  numbers.
- Messages that differ only in a name are separate groups, so that one undefined symbol can be a
  blocker while another is ignored. One rule can still cover them all.
- An error and a warning can share a group, which then counts as an error.
- Groups with errors come first, and otherwise they're in the log's order.
- A hidden group isn't stepped through, and no answer marks it. A rule may hide a skipped group, and
  `everywhere` may mark one.
- Blockers are saved in the order that they were marked, and those of one `everywhere` in the order
  that it listed them. They're saved even if that list can't be printed.
- The suggested rule has `*` for each quoted name, unless that would hide a blocker.
- With no editor set, the suggested rule is offered as it is. If the editor fails, the group is
  asked about again.
- Quitting, Ctrl-C, a signal to stop (INT, TERM, HUP, QUIT or XCPU) and the end of input all print
  the summary and save the rules and blockers so far. Any other fatal signal saves nothing. A check
  has nothing to save, so a signal ends it at once.
- If the output is closed or can't be written, the walkthrough stops there and saves the rules and
  blockers so far. A closed pipe then ends it quietly, with 141, unless that save fails.
- After a signal, a reader that has stalled holds up the summary for ten seconds at most. The file
  is saved before that.
- Case, and spaces around typed text, don't count. Spaces alone are no answer, even on a terminal.
- On a terminal, text that picked nothing stays until a key other than Enter clears it. So a second
  Enter picks nothing either, and the next answer can be typed at once.
- Esc quits at a group, and discards at a rule. Groups that weren't reached count as shown.
- The warning about a log with no messages comes first, so it's given even if the rules can't be
  read.
- A rules file with a mistake in it stops the run before the first group. If no rule is accepted and
  no blocker is marked, the file isn't made or changed.
- A blocker's line in the editor's draft is a mistake, like any other line that isn't a rule's.
- A walkthrough doesn't reread the rules file while it's open, so it can accept a rule that matches
  a blocker that was saved meanwhile. Both are kept, the run ends with the warning, and the blocker
  wins in every later run.
- If two runs at once mark the same group, each saves it. Releasing it takes deleting both copies.
- The warning that a rule matches blockers comes once, after the summary. It lists those in this log
  in the groups' order, and then the others in the file's. A walkthrough goes by the file as it is
  after saving, or as it was at the start if it can't be saved or read again.
- If the rules file gets a mistake in it during a run, the new rules and blockers are still added to
  it, and the run ends with a warning that names the line.

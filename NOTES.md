# Notes

## Open questions
None.

## Rules that must always hold
1. Every finding in a form that README.md lists is one message, under its own file and code,
   whatever other tools wrote to the same log. Every message is in exactly one group, and a group's
   count is the number of its messages.
2. A rule that I save matches the group that was on screen when I wrote it.
3. A blocker that I marked stays one in every later run, until I delete it. No rule hides it, and no
   rule that matches it is accepted.
4. The hidden groups and the groups still shown add up to all the groups.
5. A group is hidden only if a rule matches it, and a new rule hides just what I was shown that it
   would.
6. The rules that I accepted and the blockers that I marked are saved, except as
   [Ending a run](#ending-a-run) says of signals. Saving loses no rule or blocker, even another
   run's, and changes nothing already in the file.
7. Nothing that I see changes if a log is saved as UTF-16, or gains `tput sgr0` anywhere, a byte
   order mark at any line's start, or the prefixes that README.md lists on lines that have none.
8. A log with no messages always gets a warning that says so, and no other log does.
9. A check changes nothing, and passes only if rules hide every group.
10. `everywhere` marks only groups with the code and message on screen. It lists exactly those that
    it marked, and each is saved once.
11. Typed text that begins no answer never accepts a rule or marks a blocker.

## Other rules

### Reading a log
- A message is an error or a warning, with or without a place. Notes and source excerpts aren't
  messages, except as README.md's limits say.
- A message has to begin what's left of its line after the prefixes. An indented line counts only if
  it has both a position and a label, as ESLint's rows do, or ends Go's import cycle.
- A line with a source position but no label, as Go prints, is an error if its path has a dot. If
  that path has a space, the line has to be GNU ld's, have a Python linter's code, or have a line
  and a column in a `.go` file.
- `tput sgr0` is removed in vt220's and rxvt's forms too: `ESC [ m ESC ( B`, and `ESC [ 0 m` and
  0x0F. A line of only that is as an empty one, but a line of only other colors parts its neighbors.
- A byte order mark is still at a line's start after `tput sgr0`, but not after another color or a
  prefix.
- A time is known by its shape, so its date needn't exist. A tab isn't a space in a prefix.
- MSBuild's project is dropped from any tool's message, before a code is looked for at its end.
- If rustc gives a text of several lines and then its place, the lines are joined by spaces. Of any
  other text, only the first line is read.
- The letter in a script's name may be of any alphabet.

### Groups
- A message that names no source file is filed under its tool, as in `collect2`, or under no file.
  GNU ld's may be filed under an object, if that's given with a position or before a label.
- `.`, `..` and doubled separators in a file's path are resolved by spelling. A path with any `\` is
  taken for Windows's, and has `\` between all its names.
- `-Werror=x` is the code `-Wx`. A warning that has no code gets the code `-Werror` under that flag.
- An error and a warning can share a group, which then counts as an error. Groups with errors come
  first, and otherwise they're in the log's order.

### Answering
- A rule may hide a group that was skipped.
- The suggested rule has `*` for each quoted name, unless that would hide a blocker.
- With no editor set, the suggested rule is offered as it is. If the editor fails, the group is
  asked about again.
- Case, and spaces around typed text, don't count. Spaces alone are no answer, even on a terminal.
- On a terminal, text that picked nothing stays until a key other than Enter clears it. So a second
  Enter picks nothing either, and the next answer can be typed at once.
- Esc quits at a group, and discards at a rule.

### Ending a run
- Quitting, Ctrl-C, a signal to stop (INT, TERM, HUP, QUIT or XCPU) and the end of input all save
  the rules and blockers so far, and print the summary. The exception is a terminal that has stopped
  taking output while the menu is open, where a signal can end the run without saving. Closing the
  terminal does save. Any other fatal signal saves nothing, and a signal ends a check at once.
- After a signal, a reader that has stalled holds up the summary for ten seconds at most. The file
  is saved before that.
- If the output is closed or can't be written, the walkthrough stops there and saves the rules and
  blockers so far, even those of an `everywhere` whose list wasn't printed. A closed pipe then ends
  it quietly, with 141, unless that save fails.

### The rules file
- A rules file with a mistake in it stops the run before the first group, but after any warning
  about a log with no messages. If it gets a mistake during a run, the new rules and blockers are
  still added to it, and the run ends with a warning that names the line.
- If no rule is accepted and no blocker is marked, the file isn't made or changed.
- Blockers are saved in the order that they were marked, and those of one `everywhere` in the order
  that it listed them.
- A walkthrough doesn't reread the file while it's open. So it can accept a rule that matches a
  blocker that was saved meanwhile, and both are kept. If two runs at once mark the same group, each
  saves it, and releasing it takes deleting both copies.
- The warning that a rule matches blockers comes once, after the summary. It lists those in this log
  in the groups' order, and then the others in the file's. A walkthrough goes by the file as it is
  after saving, or as it was at the start if it can't be saved or read again.

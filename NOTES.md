# Notes

## Open questions
- **Should a blocker outlast its walkthrough?** SPEC.md saves only the rules, so a blocker lasts for
  one run. A later run can accept a rule that hides it, unless it's marked again first. That rule's
  preview lists the group before the developer accepts it.
- **Should messages that differ only in a name be one group?** They aren't, so that one undefined
  symbol can be a blocker while another is ignored. One rule can still cover them all.

## Rules that must always hold
1. A group's count is the number of raw messages merged into it, and every message is in exactly
   one group.
2. A rule that I save matches the group that was on screen when I wrote it.
3. No rule hides a group that I marked as a blocker, whichever came first.
4. The hidden groups and the groups still shown add up to all the groups.
5. A group is hidden only if a rule matches it, and a new rule hides just what I was shown that it
   would.
6. I don't lose rules. Those that I accepted are saved, and the rest of the file stays as it was.

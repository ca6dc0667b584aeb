// The state of a walkthrough, and the decisions that change it. This module uses no ports.
import ./groups { Group, Signature }
import ./rules { Loaded, Rule }
import ./suggestions

pub type Status = waiting | skipped | blocker | hidden
pub data Entry { group: Group, status: Status }

// `written_for` is the group that was on screen.
pub data Accepted { rule: Rule, written_for: Signature }

pub type Refusal = misses_current | hides_blocker

// `loaded` has the rules and blockers of earlier runs. `marked` has this run's blockers, in the
// order of marking. `position` is the entry that's on screen.
pub type Walkthrough {
  pub readonly entries: List<Entry>,
  pub readonly loaded: Loaded,
  pub readonly accepted: List<Accepted>,
  pub readonly marked: List<Signature>,
  pub readonly position: Size,
}
  // The entry on screen is the first that's waiting for a decision.
  claim @position <= @entries.size
  claim every index in 0..@position { @entries[index].status is not :waiting }
  claim if @position < @entries.size { @entries[@position].status is :waiting }

  claim every each in @accepted { each.rule.matches(each.written_for) }
  claim every each in @accepted { each.rule.can_be_written() }

  // No accepted rule matches a saved blocker, in this log or not.
  claim every each in @accepted {
    every blocker in @loaded.blockers { not each.rule.matches(blocker) }
  }

  // A group that's a saved blocker is a blocker in this run too.
  claim every entry in @entries {
    if @loaded.blockers.has(entry.group.signature) { entry.status is :blocker }
  }

  // No two groups have the same signature.
  claim every signature: Signature {
    @entries.count(entry => entry.group.signature == signature) <= 1
  }

  // `marked` has each of the other groups that are blockers once, and nothing else.
  claim every blocker: Signature {
    @marked.count(each => each == blocker)
      == if @loaded.blockers.has(blocker) {
        0
      } else {
        @entries.count(entry => entry.status is :blocker and entry.group.signature == blocker)
      }
  }

  // A group is hidden exactly when a rule matches it, unless it's a saved blocker. So no rule
  // matches a group that's marked in this run.
  claim every entry in @entries {
    (entry.status is :hidden)
      == (not @loaded.blockers.has(entry.group.signature)
        and (@loaded.rules.any(rule => rule.matches(entry.group.signature))
          or @accepted.any(each => each.rule.matches(entry.group.signature))))
  }

  // No decision loses a group, changes its count or takes away a blocker's mark.
  claim every method {
    @entries.size == old @entries.size and every index, was in old @entries {
      @entries[index].group == was.group
        and if was.status is :blocker { @entries[index].status is :blocker }
    }
  }

  // No decision drops or changes a rule or a blocker.
  claim every method {
    @loaded == old @loaded
      and (old @accepted).is_prefix_of(@accepted)
      and (old @marked).is_prefix_of(@marked)
  }

pub fn Walkthrough.new(all: [Group], loaded: Loaded) -> Walkthrough {
  proved require every signature: Signature {
    all.count(group => group.signature == signature) <= 1
  }

  claim result.entries.map(entry => entry.group) == all
  claim result.loaded == loaded and result.accepted.is_empty()
  claim every entry in result.entries {
    loaded.blockers.has(entry.group.signature) or entry.status is :waiting | :hidden
  }

  blockers = Set.of(loaded.blockers)
  entries = all.map(group => {
    status: Status = if blockers.has(group.signature) {
      :blocker
    } else if loaded.rules.any(rule => rule.matches(group.signature)) {
      :hidden
    } else {
      :waiting
    }

    Entry { group, status }
  })

  Walkthrough { position: next_waiting(entries, 0), entries, loaded, accepted: [], marked: [] }
}

fn next_waiting(entries: [Entry], from: Size) -> Size {
  require from <= entries.size

  from + (entries[from..].find_where(entry => entry.status is :waiting) else entries.size - from)
}

pub fn Walkthrough.is_finished(self) -> Bool { @position == @entries.size }

pub fn Walkthrough.current(self) -> read Group {
  require not @is_finished()

  @entries[@position].group
}

// Returns those of the blockers that aren't in this log, in the same order.
pub fn Walkthrough.absent(self, blockers: [Signature]) -> List<Signature> {
  claim every blocker: Signature {
    result.has(blocker)
      == (blockers.has(blocker) and every entry in @entries { entry.group.signature != blocker })
  }

  if blockers.is_empty() { return [] }  // This spares most runs from making the set.
  present = Set.of(@entries.map(entry => entry.group.signature))
  blockers.filter(blocker => not present.has(blocker))
}

// The group that was on screen has this status, and the other groups and the rules are unchanged.
pub spec fn Walkthrough.only_marked(self, before: Walkthrough, status: Status) -> Bool {
  @loaded == before.loaded
    and @accepted == before.accepted
    and @entries.size == before.entries.size
    and every index, was in before.entries {
      @entries[index] == if index == before.position { Entry { ..was, status } } else { was }
    }
}

pub fn Walkthrough.skip(edit self) {
  require not @is_finished()
  claim @only_marked(old self, :skipped)

  @entries[@position].status = :skipped
  @position = next_waiting(@entries, @position)
}

pub fn Walkthrough.mark_blocker(edit self) {
  require not @is_finished()
  claim @only_marked(old self, :blocker)
  claim @marked == old @marked + [(old self).current().signature]

  @marked.push(@entries[@position].group.signature)
  @entries[@position].status = :blocker
  @position = next_waiting(@entries, @position)
}

// The group has this code and message, in any file, and is neither hidden nor a blocker.
pub spec fn Entry.is_unmarked_copy_of(self, signature: Signature) -> Bool {
  @status is not :hidden | :blocker
    and @group.signature == Signature { ..signature, file: @group.signature.file }
}

// Marks the group on screen and the others with its code and message, and returns those that it
// marked. A hidden group is left alone, since no saved rule may match a group that's marked.
pub fn Walkthrough.mark_everywhere(edit self) -> List<Entry> {
  require not @is_finished()

  // It marks every group that's shown and is the same error, and leaves all else as it was.
  spec on_screen = (old self).current().signature
  claim @accepted == old @accepted
  claim every index, was in old @entries {
    @entries[index].status == if was.is_unmarked_copy_of(on_screen) { :blocker } else { was.status }
  }

  // It never marks a group whose code or message differs from the one on screen.
  claim every entry in result {
    entry.group.signature.code == on_screen.code
      and entry.group.signature.message == on_screen.message
  }

  // It returns just the groups that it marked, in their order, and they're saved in that order.
  claim result
    == (old @entries)
      .filter(was => was.is_unmarked_copy_of(on_screen))
      .map(was => Entry { ..was, status: :blocker })
  claim @marked == old @marked + result.map(entry => entry.group.signature)

  current = @current().signature
  var found = List<Entry>()
  for edit entry in @entries {
    if entry.status is :waiting | :skipped
        and entry.group.signature.code == current.code
        and entry.group.signature.message == current.message {
      entry.status = :blocker
      found.push(entry)
      @marked.push(entry.group.signature)
    }
  }

  @position = next_waiting(@entries, @position)
  found
}

// Tests a rule against the whole build, and returns the groups that it matches among those shown.
// Accepting it hides them. If any of them is a blocker, it can't be accepted.
pub fn Walkthrough.would_hide(self, rule: Rule) -> List<Entry> {
  claim every entry in result { @entries.has(entry) and entry.status is not :hidden }

  @entries.filter(entry => entry.status is not :hidden and rule.matches(entry.group.signature))
}

// A rule has to match the group on screen, and no blocker, in this log or not.
pub spec fn Walkthrough.allows(self, rule: Rule) -> Bool {
  @position < @entries.size
    and rule.matches(@entries[@position].group.signature)
    and every entry in @entries {
      if entry.status is :blocker { not rule.matches(entry.group.signature) }
    }
    and every blocker in @loaded.blockers { not rule.matches(blocker) }
}

pub fn Walkthrough.refusal(self, rule: Rule) -> Refusal? {
  require not @is_finished()
  claim (result is none) == @allows(rule)

  if @entries.any(entry => entry.status is :blocker and rule.matches(entry.group.signature))
      or @loaded.blockers.any(blocker => rule.matches(blocker)) {
    return :hides_blocker
  }

  if rule.matches(@current().signature) { none } else { :misses_current }
}

// Returns the rule to start from. It covers other names too, unless that would hide a blocker.
pub fn Walkthrough.suggestion(self) -> Rule {
  require not @is_finished()

  wide = suggestions.for_any_name(@current().signature)
  if @refusal(wide) is none { wide } else { suggestions.exact(@current().signature) }
}

pub fn Walkthrough.accept(edit self, rule: Rule) {
  require not @is_finished()
  proved require @allows(rule) and rule.can_be_written()
  claim @accepted
    == old @accepted + [Accepted { rule, written_for: (old self).current().signature }]

  // It hides the groups that its preview listed, and the others stay as they were.
  claim every index, was in old @entries {
    @entries[index].status
      == if (old self).would_hide(rule).has(was) { :hidden } else { was.status }
  }

  claim @entries.count(entry => entry.status is :hidden)
    == (old @entries).count(entry => entry.status is :hidden) + (old self).would_hide(rule).size

  @accepted.push(Accepted { rule, written_for: @entries[@position].group.signature })
  for edit entry in @entries {
    if rule.matches(entry.group.signature) { entry.status = :hidden }
  }

  @position = next_waiting(@entries, @position)
}

// Numbers of groups. Those that are shown are the blockers, the skipped and the waiting.
pub data Totals { all: Int, hidden: Int, shown: Int, blockers: Int, skipped: Int, waiting: Int }

pub fn Walkthrough.totals(self) -> Totals {
  claim result.all == @entries.size
  claim result.hidden == @entries.count(entry => entry.status is :hidden)
  claim result.hidden + result.shown == result.all
  claim result.blockers == @entries.count(entry => entry.status is :blocker)
  claim result.skipped == @entries.count(entry => entry.status is :skipped)
  claim result.blockers + result.skipped + result.waiting == result.shown

  blockers = @entries.count(entry => entry.status is :blocker)
  skipped = @entries.count(entry => entry.status is :skipped)
  waiting = @entries.count(entry => entry.status is :waiting)
  hidden = @entries.count(entry => entry.status is :hidden)
  Totals {
    all: @entries.size,
    hidden,
    shown: blockers + skipped + waiting,
    blockers,
    skipped,
    waiting,
  }
}

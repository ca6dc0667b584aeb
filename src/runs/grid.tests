// Four groups for tests to share, about two names in two places. The second place is no file.

pub type GridGroup = Int where 0 <= it <= 3
pub const all: List<Int> = [0, 1, 2, 3]

const files = ["a.c", ""]
const names = ["x", "y"]

fn file(group: Int) -> Str { files[group / 2] }

pub fn message(group: Int) -> Text { "'{names[group % 2]}' is wrong" }

fn place(group: Int, position: Str = "") -> Text {
  if file(group).is_empty() { "" } else { "{file(group)}{position}: " }
}

// The group's line in a log. With no position, that's also how a listing describes it.
pub fn log_line(group: Int, position: Str = "") -> Text {
  "{place(group, position)}error: {message(group)}\n"
}

// The groups of `log`'s lines. One is repeated, so that the counts differ.
const logged = [0, 1, 2, 3, 1]

pub fn log() -> Text {
  List.filled_by(logged.size, index => log_line(logged[index], ":{index + 1}")).join("")
}

pub fn listed(group: Int, count: Int) -> Text { "  {count} x {log_line(group)}" }

// How the groups are listed in a run on `log`.
pub fn listing(groups: [Int]) -> Text {
  groups.map(group => listed(group, logged.count(each => each == group))).join("")
}

// How the groups are listed if they're blockers that a log doesn't have.
pub fn absent_listing(groups: [Int]) -> Text {
  groups.map(group => "  {place(group)}{message(group)}\n").join("")
}

// The group's lines in the rules file.
pub fn blocker(group: Int) -> Text {
  "blocker-file: {file(group)}".trim_end() + "\nblocker-code:\nblocker-message: {message(group)}\n"
}

pub type Pick = first | second | both

pub fn Pick.covers(self, index: Int) -> Bool { self is :both or Int(self) == index }

// A model knows which groups a rule covers from how it was picked, and not by matching.
pub data GridRule { place: Pick, name: Pick }

pub fn GridRule.covers(self, group: Int) -> Bool {
  @place.covers(group / 2) and @name.covers(group % 2)
}

pub fn GridRule.text(self) -> Text {
  file_pattern = files.get(Int(@place)) else "*"
  name_pattern = names.get(Int(@name)) else "?"
  "file: {file_pattern}\ncode:\nmessage: '{name_pattern}' *\n"
}

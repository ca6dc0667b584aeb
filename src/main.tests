// What the tests in runs/ share. They run the real main on a simulated machine, with a file for
// each subject. main is private, so only this file can start it.
import tasks
import server/scenarios { HostProcess, becomes_true, run_command, write_file }

// ## A log, and rules and blockers for it

pub const log = """
  gcc -c a.c
  a.c:3:9: warning: unused variable ‘x’ [-Wunused]
  a.c:1:5: error: ‘n’ undeclared
  a.c:8:9: warning: unused variable ‘x’ [-Wunused]
  a.c:9:9: warning: unused variable ‘y’ [-Wunused]
  """

pub const everything = "file: *\ncode: *\nmessage: *"
pub const any_undeclared = "file: a.c\ncode:\nmessage: '*' undeclared\n"
pub const any_unused = "file: a.c\ncode: -Wunused\nmessage: unused variable '*'\n"
pub const unused_y = "file: a.c\ncode: -Wunused\nmessage: *'y'"
pub const blocker_n = "blocker-file: a.c\nblocker-code:\nblocker-message: 'n' undeclared\n"

pub const blocker_x =
  "blocker-file: a.c\nblocker-code: -Wunused\nblocker-message: unused variable 'x'\n"

// With this rule saved, a log's other messages decide a check, and losing them gives no warning.
pub const unused_in_util = "file: util.c\ncode: -Wunused-variable\nmessage: unused variable '*'\n"

// ## Warnings

pub const conflict_warning = "triage: warning: a rule matches these blockers:\n"
pub const conflict_with_n = conflict_warning + "  1 x a.c: error: 'n' undeclared\n"

pub fn no_messages_warning(name: Str) -> Text {
  "triage: warning: no messages found in {name}: it may lack standard error, "
    + "or be in a form that isn't read\n"
}

// ## Running the tool

pub fn with_tool(scene: fn()) {
  scenarios.run(
    main,
    autostart: false,
    settings: ["EDITOR=fake"],
    files: [("log", log), ("edits", "")],
    other_programs: fake_editor,
    scene,
  )
}

// Runs a walkthrough that has to succeed, and returns what it printed. Each word is an answer.
pub fn answer(words: Str, command: Str = "log") -> Text {
  result = run_command(command, input: words.replace(" ", "\n"))
  expect result.exit_code == 0 and result.stderr == ""
  result.stdout
}

// Waits for the question that follows `on_screen`, and then types the keys.
pub fn press(run: HostProcess, on_screen: Str, keys: Str) {
  expect becomes_true(1s, () => {
    output = run.stdout() + run.terminal_output()  // Only a terminal's output has the menu.
    output.cut_last_text(on_screen).1 is some(after) and after.contains("?")
  })

  _ = tasks.sleep(100ms)  // A menu ignores an Enter that comes before it has been drawn.
  run.type_text(keys)
}

// The next run starts with no saved rules or blockers.
pub fn empty_rules_file() { write_file(".triage-ignore", "") }

// ## The editor

pub fn plan_edits(texts: [Str]) { write_file("edits", texts.map(text => "{text};").join("")) }

// The editor copies each draft to "opened", and then saves the next of the texts in "edits". With
// none left, it changes nothing. It exits with 1 after saving the text "crash", and stays open
// after "wait".
fn fake_editor(_program: Str) -> u8 {
  // This stands in for the shell that starts the editor, which gets the path in a variable.
  named = Env.get("APP_FILE") else panic("the editor was given no file")
  draft: Path = "{named}"
  {
    io.save("opened", io.read(draft))
    (text, some(rest)) = io.read_text("edits").cut(';') else return 0
    io.save(draft, text)
    io.save("edits", rest)
    if text == "wait" { _ = tasks.sleep(1h) }
    if text == "crash" { 1 } else { 0 }
  } catch e {
    panic("the editor failed: {e}")
  }
}

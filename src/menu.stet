// Asks for a choice on a terminal. extra/prompt's menu doesn't fit, since it picks any choice whose
// line has the typed letters somewhere in it.
import screen_io { ScreenIo }
import extra/term_ui as ui
import extra/tui
import ./choices { Choice, begun_by, hints }

// `cursor` is a position among the choices that are listed.
type Menu { typed: Text = "", cursor: Size = 0, is_refused: Bool = false, ending: Ending? = none }

type Ending = picked(Size) | escaped

const bold = tui.Style { bold: true }

// Returns the index of the choice, or none after Esc.
pub fn select(question: Str, choices: [Choice]) -> Size? {
  options = ui.Options {
    theme: ui.Theme { inactive_selection: tui.Style { color: :cyan } },
    leaves_type_ahead: true,
    drops_stray_enter: true,
  }

  var menu = Menu {}
  _ = ui.run_without_undo(options, (edit provider) => with ui.View = edit provider {
    menu.view(question, choices)
  })

  // The menu has been erased, so the question and its answer are left in its place.
  picked: Size? = if menu.ending is some(:picked(index)) { index } else { none }
  asked = tui.format_runs([tui.Run { text: "{question} ", style: bold }], ScreenIo.palette())
  ScreenIo.write("{asked}{if picked is some(index) { choices[index].line() } else { "" }}\r\n")
  if menu.ending is none { fail screen_io.Interrupted {} }
  picked
}

// Returns the indexes of the choices that Enter can pick.
fn Menu.listed(self, choices: [Choice]) -> List<Size> {
  if @typed.is_empty() { return List.filled_by(choices.size, index => index) }
  if begun_by(@typed, choices) is some(index) { [index] } else { [] }
}

fn Menu.view(edit self, question: Str, choices: [Choice]) {
  ui.intercept_keys(event => @handle(event, choices))
  ui.row(gap: 1, () => {
    ui.label(question, style: bold)
    _ = ui.text_input("answer", edit @typed)
  })

  listed = @listed(choices)
  if listed.is_empty() { ui.label("  Type {hints(choices)}", style: ui.theme().muted) }

  cursor = @cursor
  @cursor = ui.list("choices", listed.size, cursor, takes_focus: false, height: :fit, row => {
    ui.label("{if row == cursor { ">" } else { " " }} {choices[listed[row]].line()}")
  })
}

// Returns false if the event is left to the input or the list.
fn Menu.handle(edit self, event: tui.Event, choices: [Choice]) -> Bool {
  // Refused text stays until some other key, so that a second Enter can't pick the first choice.
  if @is_refused and event is not :key(:enter, _) { (@typed, @is_refused) = ("", false) }

  listed = @listed(choices)
  match event {
    :key(:enter, :plain) => {
      if listed.get(@cursor) is some(index) { @end(:picked(index)) } else { @is_refused = true }
    }
    :key(:escape, :plain) => @end(:escaped)
    :key(:char('d'), :ctrl) => ui.quit()
    :key(:up, :plain) | :key(:char('p'), :ctrl) => @move(-1, listed.size)
    :key(:down, :plain) | :key(:char('n'), :ctrl) => @move(1, listed.size)
    else => return false
  }

  true
}

fn Menu.move(edit self, step: Int, count: Size) {
  if count > 0 { @cursor = (@cursor + step).floor_mod(count) }
}

fn Menu.end(edit self, ending: Ending) {
  @ending = ending
  ui.quit()
}

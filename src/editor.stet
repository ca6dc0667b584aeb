// Opens a draft in the developer's editor.
import exec
import io
import tasks
import user
import ./ask

// Returns the edited draft. If the editor fails, this says so and returns none.
pub fn revise(draft: Str) -> Text? {
  outcome = user.any_editor(draft, io.temp_folder(), ".conf") catch e {
    ask.show("The rule can't be edited: {e}")
    return none
  }

  match outcome {
    :saved(text) => return text
    :no_editor => {
      ask.show("Set VISUAL or EDITOR to edit rules. This is the suggested one.")
      return draft
    }
    :failed(status) => ask.show("The editor {ending(status)}.")
    :draft_left(path, status) => {
      // This has to be printed after a signal too, but mustn't then hold up saving the rules.
      notice = "The editor {ending(status)}. Your draft is in {path.display()}"
      if tasks.is_canceled() {
        tasks.uncanceled(1s, () => ask.show(notice))
      } else {
        ask.show(notice)
      }
    }
  }

  none
}

fn ending(status: exec.ExitStatus) -> Text {
  match status {
    :exited(code) => "exited with code {code}"
    :killed(signal) => "was ended by signal {signal}"
    :not_runnable | :failed(_) => "couldn't be started"
    :timed_out | :needs_terminal | :too_large | :canceled => "was stopped"
  }
}

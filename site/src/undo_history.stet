// Undo and Redo for a value that's being edited, as buttons and as the usual keys.
import icons { Icon }
import extra/undo
import widgets/shortcuts { Command }

type Step = undo | redo

const commands: List<Command<Step>> = [
  Command { id: :undo, label: "Undo", keys: "mod+z" },
  Command { id: :redo, label: "Redo", keys: "mod+shift+z" },
]

// The editor owns the value. It makes its changes through `change_to`, and `on.change` hears of
// those and of each Undo and Redo.
pub helper undo_history<T: Copy + Equal + Owned>(current: T, on.change: T) {
  var steps = undo.History<T>.new()
  var keys = shortcuts.Listener()

  pub live can_undo = @steps.can_undo()
  pub live can_redo = @steps.can_redo()

  // Only the first square of a drag is a new step, so that one Undo takes back all of it.
  pub fn change_to(changed: T, is_new_step: Bool = true) {
    if is_new_step and changed != current { @steps.record(current) }
    on.change(changed)
  }

  pub fn go(step: Step) {
    var changed = copy current
    if step is :undo { @steps.undo(edit changed) } else { @steps.redo(edit changed) }
    on.change(changed)
  }

  pub fn press(key: KeyEvent) {
    if @keys.press(key, commands) is some(step) { go(step) }
  }

  pub fn clear() { @steps.clear() }
}

pub view UndoButtons<T: Copy + Equal + Owned>(history: undo_history<T>) {
  <button
    type="button"
    class="ghost icon"
    aria-label="Undo"
    data-tip="Undo"
    disabled={not history.can_undo}
    on.click={history.go(:undo)}
  >
    <Icon name={icons.undo_2}/>
  </button>
  <button
    type="button"
    class="ghost icon"
    aria-label="Redo"
    data-tip="Redo"
    disabled={not history.can_redo}
    on.click={history.go(:redo)}
  >
    <Icon name={icons.redo_2}/>
  </button>
}

// Undo and Redo, as buttons and as the usual keys.
import icons { Icon }
import widgets/shortcuts { Command }

pub type Step = undo | redo

pub const commands: List<Command<Step>> = [
  Command { id: :undo, label: "Undo", keys: "mod+z" },
  Command { id: :redo, label: "Redo", keys: "mod+shift+z" },
]

pub view UndoButtons(can_undo: Bool, can_redo: Bool, on.step: Step) {
  <button
    type="button"
    class="ghost icon"
    aria-label="Undo"
    data-tip="Undo"
    disabled={not can_undo}
    on.click={on.step(:undo)}
  >
    <Icon name={icons.undo_2}/>
  </button>
  <button
    type="button"
    class="ghost icon"
    aria-label="Redo"
    data-tip="Redo"
    disabled={not can_redo}
    on.click={on.step(:redo)}
  >
    <Icon name={icons.redo_2}/>
  </button>
}

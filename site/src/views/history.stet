import icons { Icon }
import widgets/shortcuts
import ../state/saved

type Step = undo | redo

const commands: List<shortcuts.Command<Step>> = [
  shortcuts.Command { id: Step.undo, label: "Undo", keys: "mod+z" },
  shortcuts.Command { id: Step.redo, label: "Redo", keys: "mod+shift+z" },
]

var listener = shortcuts.Listener()

pub fn press(key: KeyEvent) {
  match (@listener.press(key, commands) else return) {
    :undo => saved.step_back()
    :redo => saved.step_forward()
  }
}

pub view Buttons() {
  <button
    class="ghost icon"
    aria-label="Undo"
    data-tip="Undo"
    disabled={not saved.can_undo}
    on.click={saved.step_back()}
  >
    <Icon name={icons.undo_2}/>
  </button>
  <button
    class="ghost icon"
    aria-label="Redo"
    data-tip="Redo"
    disabled={not saved.can_redo}
    on.click={saved.step_forward()}
  >
    <Icon name={icons.redo_2}/>
  </button>
}

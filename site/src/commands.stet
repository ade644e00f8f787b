// The keyboard's shortcuts.
import widgets/shortcuts { Command }
import ./help
import ./panels/decide
import ./selection
import ./workspace

pub type Action = pin | cut | deselect | undo | redo | help

pub const all: List<Command<Action>> = [
  Command { id: :pin, label: "Pin or release the chosen pair", keys: "p" },
  Command { id: :cut, label: "Cut or restore the chosen pair", keys: "x" },
  Command { id: :deselect, label: "Choose nothing", keys: "escape" },
  Command { id: :undo, label: "Undo", keys: "mod+z" },
  Command { id: :redo, label: "Redo", keys: "mod+shift+z" },
  Command { id: :help, label: "Show this help", keys: "?" },
]

var listener = shortcuts.Listener()

pub fn press(key: KeyEvent) {
  chosen = @listener.press(key, all) else return
  match chosen {
    :pin => if selection.pair is some(link) { decide.toggle_pin(link) }
    :cut => if selection.pair is some(link) { decide.toggle_cut(link) }
    :deselect => selection.clear()
    :undo => workspace.undo_change()
    :redo => workspace.redo_change()
    :help => help.open()
  }
}

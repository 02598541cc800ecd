// The keyboard shortcuts.
import widgets/shortcuts { Command }
import ./hand
import ./workshop

pub type Shortcut = undo | redo | let_go

pub const commands = [
  Command { id: Shortcut.undo, label: "Undo", keys: "mod+z" },
  Command { id: Shortcut.redo, label: "Redo", keys: "mod+shift+z" },
  Command { id: Shortcut.let_go, label: "Let go of a wire or a block", keys: "escape" },
]

var listener = shortcuts.Listener()

pub fn press(event: KeyEvent) {
  shortcut = @listener.press(event, commands) else return
  match shortcut {
    :undo => workshop.step_back()
    :redo => workshop.step_forward()
    :let_go => hand.let_go()
  }
}

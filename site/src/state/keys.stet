// The keyboard shortcuts.
import widgets/shortcuts { Command }
import ./hand
import ./workshop

pub type Shortcut = undo | redo | let_go

pub const commands = [
  Command { id: Shortcut.undo, label: "Undo", keys: "mod+z" },
  Command { id: Shortcut.redo, label: "Redo", keys: "mod+shift+z" },
  Command { id: Shortcut.let_go, label: "Let go of a wire or a block", keys: "escape" },
]

var listener = shortcuts.Listener()

pub fn press(event: KeyEvent) {
  shortcut = @listener.press(event, commands) else return
  match shortcut {
    :undo => workshop.undo()
    :redo => workshop.redo()
    :let_go => hand.let_go()
  }
}

const long_step = 16

// How far an arrow key moves something, in pixels. With Shift it's just one. The page doesn't
// scroll for a key that this takes.
pub fn take_arrow(event: KeyEvent) -> (Int, Int)? {
  if event.ctrl or event.alt or event.meta { return none }
  length = if event.shift { 1 } else { long_step }
  step = match event.key {
    "ArrowLeft" => (-length, 0)
    "ArrowRight" => (length, 0)
    "ArrowUp" => (0, -length)
    "ArrowDown" => (0, length)
    else => return none
  }

  event.prevent_default()
  step
}

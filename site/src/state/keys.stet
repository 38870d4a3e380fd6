// The keyboard's shortcuts.
import widgets/shortcuts { Command }
import ../rules/cushion { Time }
import ./cushions
import ./dragging
import ./parts
import ./session
import ./tools

type Shortcut = undo | redo | escape

const commands: List<Command<Shortcut>> = [
  Command { id: :undo, label: "Undo", keys: "mod+z" },
  Command { id: :redo, label: "Redo", keys: "mod+shift+z" },
  Command { id: :redo, label: "Redo", keys: "mod+y" },
  Command { id: :escape, label: "Let go", keys: "escape" },
]

var listener = shortcuts.Listener()

pub fn press_anywhere(event: KeyEvent) {
  shortcut = @listener.press(event, commands) else return

  // In the middle of a drag, any of them just calls it off.
  if dragging.is_holding { return dragging.cancel() }
  match shortcut {
    :undo => session.undo()
    :redo => session.redo()
    :escape => tools.choose(:select)
  }
}

// These keys act on the selection as one view shows it, so each view hears its own.
pub fn press_in_view(time: Time, event: KeyEvent) {
  if dragging.is_holding or event.ctrl or event.meta or event.alt { return }
  target = session.selected else return
  step = if event.shift { 100 } else { 10 }
  match event.key {
    "ArrowLeft" => parts.nudge(target, time, -step, 0)
    "ArrowRight" => parts.nudge(target, time, step, 0)
    "ArrowUp" => parts.nudge(target, time, 0, -step)
    "ArrowDown" => parts.nudge(target, time, 0, step)
    "r" | "R" => if target is :cushion(letter) { cushions.turn(letter, time) }
    "Enter" => Window.focus("details")
    "Delete" | "Backspace" => parts.delete(target)
    else => return
  }

  event.prevent_default()
}

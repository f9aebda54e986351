// The keyboard's shortcuts.
import widgets/shortcuts { Command }
import ./game

type Shortcut = counterclockwise | clockwise | fire | hint | undo | restart

pub const commands: List<Command<Shortcut>> = [
  Command { id: Shortcut.counterclockwise, label: "Twist counterclockwise", keys: "left" },
  Command { id: Shortcut.clockwise, label: "Twist clockwise", keys: "right" },
  Command { id: Shortcut.fire, label: "Add the last mug and fire", keys: "f" },
  Command { id: Shortcut.hint, label: "Hint", keys: "h" },
  Command { id: Shortcut.undo, label: "Undo", keys: "z" },
  Command { id: Shortcut.restart, label: "Restart", keys: "r" },
]

var listener = shortcuts.Listener()

pub fn press(event: KeyEvent) {
  // A key that's held down would spend twists faster than anyone could watch.
  shortcut = @listener.press(event, commands) else return
  if event.repeat { return }
  match shortcut {
    :counterclockwise => game.twist_selected(:counterclockwise)
    :clockwise => game.twist_selected(:clockwise)
    :fire => game.load()
    :hint => game.ask_for_hint()
    :undo => game.undo()
    :restart => game.start_over()
  }
}

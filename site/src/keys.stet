// The keyboard's shortcuts.
import widgets/shortcuts { Command }
import ./cursor { Way }
import ./game
import ./rules/draft { Tool }
import ./saved/rounds
import ./workshop

type Shortcut = counterclockwise | clockwise | fire | hint | undo | restart

pub const commands: List<Command<Shortcut>> = [
  Command { id: Shortcut.counterclockwise, label: "Twist counterclockwise", keys: "left" },
  Command { id: Shortcut.clockwise, label: "Twist clockwise", keys: "right" },
  Command { id: Shortcut.fire, label: "Add the last mug and fire", keys: "f" },
  Command { id: Shortcut.hint, label: "Hint", keys: "h" },
  Command { id: Shortcut.undo, label: "Undo", keys: "z" },
  Command { id: Shortcut.restart, label: "Restart", keys: "r" },
]

type WorkshopShortcut = move(Way) | use(Tool) | undo

pub const workshop_commands: List<Command<WorkshopShortcut>> = [
  Command { id: WorkshopShortcut.use(:set_or_turn), label: "Set or turn a mug", keys: "m" },
  Command { id: WorkshopShortcut.use(:take_off), label: "Take a mug off", keys: "t" },
  Command { id: WorkshopShortcut.use(:cut_or_mend), label: "Cut or mend a cell", keys: "c" },
  Command { id: WorkshopShortcut.undo, label: "Undo", keys: "z" },
]

// The help gives these in a sentence, and not a line each.
const arrow_commands: List<Command<WorkshopShortcut>> = [
  Command { id: WorkshopShortcut.move(:left), label: "Go left", keys: "left" },
  Command { id: WorkshopShortcut.move(:right), label: "Go right", keys: "right" },
  Command { id: WorkshopShortcut.move(:up), label: "Go up", keys: "up" },
  Command { id: WorkshopShortcut.move(:down), label: "Go down", keys: "down" },
]

var listener = shortcuts.Listener()

pub fn press(event: KeyEvent) {
  if workshop.is_open { press_in_workshop(event) } else { press_in_play(event) }
}

fn press_in_workshop(event: KeyEvent) {
  claim never uses rounds.keep

  shortcut = @listener.press(event, workshop_commands + arrow_commands) else return
  match shortcut {
    :move(way) => cursor.move(way)
    _ if event.repeat => {}
    :use(tool) => {
      cursor.focus()
      workshop.use_tool(tool, cursor.cell)
    }
    :undo => workshop.undo_edit()
  }
}

fn press_in_play(event: KeyEvent) {
  // A key that's held down would spend twists faster than anyone could watch.
  shortcut = @listener.press(event, commands) else return
  if event.repeat { return }
  match shortcut {
    :counterclockwise => game.twist_selected(:counterclockwise)
    :clockwise => game.twist_selected(:clockwise)
    :fire => game.load()
    :hint => game.ask_for_hint()
    :undo => game.undo()
    :restart => game.start_over()
  }
}

// The keyboard's shortcuts. This one list feeds both the keys and the help.
import widgets/shortcuts { Command }
import ./moves
import ./my_win { return_to_win }
import ./overlays
import ./session

pub type Shortcut = shoot | next_level | hint | reset | my_win | undo | redo | help

pub const all: List<Command<Shortcut>> = [
  Command { id: Shortcut.shoot, label: "Shoot", keys: "s" },
  Command { id: Shortcut.next_level, label: "Next level, after a win", keys: "n" },
  Command { id: Shortcut.hint, label: "Hint", keys: "h" },
  Command { id: Shortcut.reset, label: "Reset", keys: "r" },
  Command { id: Shortcut.my_win, label: "My win", keys: "w" },
  Command { id: Shortcut.undo, label: "Undo", keys: "mod+z" },
  Command { id: Shortcut.redo, label: "Redo", keys: "mod+shift+z" },
  Command { id: Shortcut.help, label: "This help", keys: "?" },
]

var listener = shortcuts.Listener()

pub fn press(event: KeyEvent) {
  shortcut = @listener.press(event, all) else return
  match shortcut {
    :shoot => moves.shoot()
    :next_level => session.advance()
    :hint => session.toggle_hint()
    :reset => moves.reset()
    :my_win => return_to_win()
    :undo => moves.undo()
    :redo => moves.redo()
    :help => overlays.open(:help)
  }
}

// The keyboard's shortcuts. This one list feeds both the keys and the help.
import widgets/shortcuts { Command }
import ./session

pub type Shortcut = shoot | next_level | hint | reset | undo | redo | help

pub const all: List<Command<Shortcut>> = [
  Command { id: Shortcut.shoot, label: "Shoot", keys: "s" },
  Command { id: Shortcut.next_level, label: "Next level, after a win", keys: "n" },
  Command { id: Shortcut.hint, label: "Hint", keys: "h" },
  Command { id: Shortcut.reset, label: "Reset", keys: "r" },
  Command { id: Shortcut.undo, label: "Undo", keys: "mod+z" },
  Command { id: Shortcut.redo, label: "Redo", keys: "mod+shift+z" },
  Command { id: Shortcut.help, label: "This help", keys: "?" },
]

pub type Overlay = help | more | tables | notice(Text) | link(Text)

pub var overlay: Overlay? = none
var listener = shortcuts.Listener()

pub fn open_overlay(wanted: Overlay) {
  session.cancel()
  @overlay = wanted
}

pub fn close_overlay() { @overlay = none }

pub fn press(event: KeyEvent) {
  shortcut = @listener.press(event, all) else return
  match shortcut {
    :shoot => session.shoot()
    :next_level => session.advance()
    :hint => session.toggle_hint()
    :reset => session.reset()
    :undo => session.undo()
    :redo => session.redo()
    :help => open_overlay(:help)
  }
}

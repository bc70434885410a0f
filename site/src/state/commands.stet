// The page's keyboard shortcuts.
import widgets/shortcuts { Command, Listener }
import ./document
import ./editing
import ./playback
import ./selection
import ./typing

pub type Order = undo | redo | delete | deselect | play | help

pub const all: List<Command<Order>> = [
  Command { id: :undo, label: "Undo", keys: "mod+z" },
  Command { id: :redo, label: "Redo", keys: "mod+shift+z" },
  Command { id: :delete, label: "Delete what's picked", keys: "delete" },
  Command { id: :deselect, label: "Close the panel", keys: "escape" },
  Command { id: :play, label: "Play or pause the day", keys: "p" },
  Command { id: :help, label: "Show this help", keys: "?" },
]

// A Mac's delete key is Backspace.
const aliases: List<Command<Order>> = [Command { id: :delete, label: "Delete", keys: "backspace" }]

var listener = Listener()
pub var shows_help = false

pub fn press(key: KeyEvent) {
  // Nothing may change the town under a drag.
  if document.draft is not none { return }
  match @listener.press(key, all + aliases) else return {
    :undo => document.undo()
    :redo => document.redo()
    :delete => editing.delete()
    :deselect => close_panel()
    :play => playback.toggle()
    :help => show_help(true)
  }
}

action close_panel() {
  skip if running

  await typing.finish()
  selection.pick(:nothing)
}

pub fn show_help(is_shown: Bool) { @shows_help = is_shown }

// The keyboard's shortcuts.
import widgets/shortcuts { Command }
import ./bench

pub type Shortcut = undo | redo | cancel

pub const commands: List<Command<Shortcut>> = [
  Command { id: :undo, label: "Undo", keys: "mod+z" },
  Command { id: :redo, label: "Redo", keys: "mod+shift+z" },
  Command { id: :cancel, label: "Cancel a drag", keys: "escape" },
]

pub fn run(shortcut: Shortcut) {
  match shortcut {
    :undo => bench.undo_change()
    :redo => bench.redo_change()
    :cancel => bench.cancel_gesture()
  }
}

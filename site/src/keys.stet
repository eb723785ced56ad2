// The keyboard's shortcuts.
import widgets/shortcuts { Command }
import ./bench
import ./coach
import ./studio
import ./trial

pub type Shortcut = open | turn_left | turn_right | ask | take_step | undo | redo | cancel

pub const commands: List<Command<Shortcut>> = [
  Command { id: :open, label: "Open or close the mold", keys: "o" },
  Command { id: :turn_left, label: "Turn the arrow counterclockwise", keys: "a" },
  Command { id: :turn_right, label: "Turn the arrow clockwise", keys: "d" },
  Command { id: :ask, label: "Ask what next", keys: "n" },
  Command { id: :take_step, label: "Take that step", keys: "t" },
  Command { id: :undo, label: "Undo", keys: "mod+z" },
  Command { id: :redo, label: "Redo", keys: "mod+shift+z" },
  Command { id: :cancel, label: "Cancel a drag", keys: "escape" },
]

pub fn run(shortcut: Shortcut) {
  if studio.is_open { run_in_studio(shortcut) } else { run_on_bench(shortcut) }
}

fn run_in_studio(shortcut: Shortcut) {
  match shortcut {
    :undo => studio.undo_change()
    :redo => studio.redo_change()
    :cancel => studio.cancel_stroke()
    :open | :turn_left | :turn_right | :ask | :take_step => {}
  }
}

fn run_on_bench(shortcut: Shortcut) {
  match shortcut {
    :open => trial.toggle()
    :turn_left => bench.turn_arrow(-1)
    :turn_right => bench.turn_arrow(1)
    :ask => coach.ask()
    :take_step => coach.take_step()
    :undo => bench.undo_change()
    :redo => bench.redo_change()
    :cancel => bench.cancel_gesture()
  }
}

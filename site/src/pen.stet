// The pen, which does from a keyboard whatever a pointer can in the studio.
import ./rules/cake { max_radius }
import ./rules/outline_text { grid }
import ./rules/vector { Vector }
import ./studio

// The studio takes it for one more pointer. No real one has this id.
const pointer = -1

// How far an arrow key moves it. With Shift, that's one step of the grid.
const stride = 5 * grid

pub var position = Vector { x: 0.0, y: 0.0 }
pub live is_down = studio.holder == pointer

pub fn press_key(event: KeyEvent) {
  if event.ctrl or event.alt or event.meta { return }
  step = F64(if event.shift { grid } else { stride })
  match event.key {
    "ArrowLeft" => move_by(-step, 0.0)
    "ArrowRight" => move_by(step, 0.0)
    "ArrowUp" => move_by(0.0, -step)
    "ArrowDown" => move_by(0.0, step)
    "Enter" => if not event.repeat { tap() }
    " " => if not event.repeat { toggle() }
    else => return
  }

  event.prevent_default()
}

fn move_by(x: F64, y: F64) {
  moved = @position + Vector { x, y }
  if moved.length() > F64(max_radius) { return }
  @position = moved
  studio.drag(@position, pointer)
}

// If the pen is down already, this only lifts it.
fn tap() {
  studio.press(@position, pointer, :pen)
  studio.let_go(pointer)
}

fn toggle() {
  if @is_down { studio.let_go(pointer) } else { studio.press(@position, pointer, :pen) }
}

// A pen that was left down would keep every other pointer out.
pub fn put_away() {
  if @is_down { studio.cancel_stroke() }
}

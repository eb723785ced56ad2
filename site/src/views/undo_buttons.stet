import icons { Icon }
import extra/undo

pub view UndoButtons<T: Owned + Copy>(history: undo.History<T>, on.undo, on.redo) {
  <button
    type="button"
    class="ghost icon"
    aria-label="Undo"
    disabled={not history.can_undo()}
    on.click={on.undo()}
  >
    <Icon name={icons.undo_2}/>
  </button>
  <button
    type="button"
    class="ghost icon"
    aria-label="Redo"
    disabled={not history.can_redo()}
    on.click={on.redo()}
  >
    <Icon name={icons.redo_2}/>
  </button>
}

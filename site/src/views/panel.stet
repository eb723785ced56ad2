// Everything beside the board: the cake's name, its sections, and the buttons.
import icons { Icon }
import ../bench
import ../words
import ./order { Order }
import ./tools { Tools }

pub view Panel() {
  <section class="panel" aria-label="Workbench">
    <hgroup><h2>{bench.recipe.name}</h2><p>{bench.recipe.note}</p></hgroup>
    <Tally/>
    <p class="message" role="status">{words.advice(bench.mold)}</p>
    <Order/>
    <Tools/>
    <div class="toolbar">
      <button
        class="ghost icon"
        aria-label="Undo"
        disabled={not bench.history.can_undo()}
        on.click={bench.undo_change()}
      >
        <Icon name={icons.undo_2}/>
      </button>
      <button
        class="ghost icon"
        aria-label="Redo"
        disabled={not bench.history.can_redo()}
        on.click={bench.redo_change()}
      >
        <Icon name={icons.redo_2}/>
      </button>
      <button class="ghost" on.click={bench.start_over()}>"Start over"</button>
    </div>
  </section>
}

view Tally() {
  <dl class="tally">
    <div><dt>"Sections"</dt><dd>{bench.mold.sections.size}</dd></div>
    if bench.goal is some(goal) { <div><dt>"Needs at least"</dt><dd>{goal}</dd></div> }
  </dl>
}

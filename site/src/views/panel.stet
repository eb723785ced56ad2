// Everything beside the board: the cake's name, its sections, and the buttons.
import icons { Icon }
import ../bench
import ../coach
import ../hints
import ../recipes
import ../search
import ../trial
import ../verdict
import ../words
import ./next_step { NextStep }
import ./order { Order }
import ./sharing { Sharing }
import ./tools { Tools }
import ./undo_buttons { UndoButtons }

pub view Panel() {
  <section class="panel" aria-label="Workbench">
    <hgroup><h2>{bench.recipe.name}</h2><p>{bench.recipe.note}</p></hgroup>
    if bench.recipe.is_drawn { <Sharing recipe={bench.recipe}/> }
    <Tally/>
    <Message/>
    <Order/>
    if trial.is_open { <Replay/> } else { <Tools/> }
    <Toolbar/>
    <Actions/>
  </section>
}

view Tally() {
  <div>
    <dl class="tally">
      <div><dt>"Sections"</dt><dd>{bench.mold.sections.size}</dd></div>
      if bench.goal.fewest_sections() is some(count) {
        <div><dt>"Needs at least"</dt><dd>{count}</dd></div>
      }
    </dl>
    <div role="status">
      if search.bench_caution is some(text) { <p class="caution">{text}</p> }
    </div>
  </div>
}

view Message() {
  live said = trial.finished.map(
    tried => verdict.judge(tried.mold, tried.opening, bench.goal, search.is_bench_confirmed)
  )
  live tone = @said.map(it => if it.is_whole { words.Tone.good } else { words.Tone.bad })

  // The general advice makes way for an answer, which it could contradict.
  <p
    class="message"
    role="status"
    data-tone={@tone}
    hidden={@said is none and coach.answer is not none}
  >
    if @said is some(said) {
      <strong>{said.title}</strong>
      {said.detail}
    } else if trial.is_open {
      "Easing the sections away…"
    } else if bench.goal is :hopeless(reason) {
      {words.why_hopeless(reason)}
    } else {
      {words.advice(bench.mold)}
    }
  </p>
}

view Replay() {
  <label class="replay">
    "Replay"
    <input
      type="range"
      min="0"
      max={trial.length}
      step="0.02"
      value={trial.time}
      on.input={trial.scrub_to(value)}
    />
  </label>
}

view Toolbar() {
  <div class="toolbar">
    <UndoButtons
      history={bench.history}
      on.undo={bench.undo_change()}
      on.redo={bench.redo_change()}
    />
    <button class="ghost" on.click={bench.start_over()}>"Start over"</button>
    <button
      class="ghost end"
      disabled={not hints.can_ask}
      aria-busy={hints.ask.running}
      on.click={
        trial.close()
        hints.ask()
      }
    >
      <Icon name={icons.lightbulb}/>
      if hints.are_all_given { "Solve it" } else { "Hint" }
    </button>
  </div>
}

view Actions() {
  live next = if trial.is_open and trial.has_succeeded { recipes.after(bench.recipe) } else { none }

  <div class="actions">
    <NextStep/>
    <button class.primary={@next is none} on.click={trial.toggle()}>
      if trial.is_open { "Close the mold" } else { "Open the mold" }
    </button>
    if @next is some(recipe) {
      <a class="button primary" href={recipe.address()}>"Next cake"</a>
    }
  </div>
}

// The studio, where players draw their own cakes.
import ../drawn { max_name_length }
import ../layout { pointed_at }
import ../pen
import ../review { review_of }
import ../rules/cake { max_corners, max_radius }
import ../search
import ../studio
import ./cake_art { CakeDefinition }
import ./paths
import ./red_mark { RedMark }
import ./undo_buttons { UndoButtons }
import ./wood { Moon, WoodDefinitions }

// The mark of an edge that's shorter than this is wider. That's more than on a mold, since the dots
// here are larger, and hide more of an edge.
const full_mark_length = 160.0

pub view Easel() {
  <svg
    id="board"
    class="board easel"
    viewBox={paths.view_box}
    role="application"
    aria-label="Your drawing"
    aria-describedby="pen-keys"
    tabindex="0"
    on.keydown={pen.press_key(event)}
    on.blur={pen.put_away()}
    on.pointerdown={
      pen.put_away()
      if event.button == 0 { studio.press(pointed_at(event), event.id, :hand) }
    }
    on.pointermove={studio.drag(pointed_at(event), event.id)}
    on.pointerup={studio.let_go(event.id)}
    on.pointercancel={studio.cancel_stroke()}
  >
    <defs>
      <WoodDefinitions/>
      if studio.preview is some(recipe) { <CakeDefinition recipe={recipe}/> }
    </defs>
    <Moon/>
    <circle class="limit" r={max_radius}/>
    if studio.corners.is_empty() and studio.trail.is_empty() {
      <text y="20">"Draw your cake here"</text>
    }
    <g class.replaced={studio.is_tracing}><Outline/></g>
    <polyline class="trail" points={studio.trail.map(point => paths.pair(point)).join(" ")}/>
    <g class="pen" class.down={pen.is_down} transform={paths.moved_to(pen.position)}>
      <circle r="34"/>
      <path d="M-70,0 h36 M70,0 h-36 M0,-70 v36 M0,70 v-36"/>
    </g>
  </svg>
}

view Outline() {
  if studio.preview is not none { <use href="#cake"/> }
  <polygon class="outline" points={paths.points(studio.corners)}/>
  <g class="faults">
    for i, edge in studio.faults key i { <RedMark edge={edge} full_length={full_mark_length}/> }
  </g>
  for i, corner in studio.corners key i {
    <circle class="corner" cx={corner.x} cy={corner.y} r="17"/>
  }
}

pub view EaselPanel() {
  live review = review_of(studio.appraisal, search.studio_prospect)

  <form class="panel" aria-label="Studio" on.submit={studio.bake()}>
    <hgroup><h2>"Draw a cake"</h2><p>"Ears, fins and hooks make the best puzzles."</p></hgroup>
    <p class="message" role="status" data-tone={@review.tone}>{@review.text}</p>
    <ul>
      <li>"Drag in the open to draw a whole new outline."</li>
      <li>"Tap to add a corner, or tap one to take it away."</li>
      <li>"Drag a corner or an edge to reshape it."</li>
      <li id="pen-keys">
        "Or Tab to the moon, and move the pen with the arrow keys, or a little with Shift. Enter taps, and Space starts and ends a drag."
      </li>
    </ul>
    <label>
      "Name"
      <input
        maxlength={max_name_length}
        placeholder="My Cake"
        value={studio.name}
        on.input={studio.rename(value)}
      />
    </label>
    <div class="toolbar">
      <UndoButtons
        history={studio.history}
        on.undo={studio.undo_change()}
        on.redo={studio.redo_change()}
      />
      <button type="button" class="ghost" on.click={studio.change_to([])}>"Clear"</button>
      <small class="count muted end">"{studio.corners.size} of {max_corners} corners"</small>
    </div>
    <div class="actions">
      <button class="primary" disabled={studio.puzzle is none}>"Bake it"</button>
    </div>
  </form>
}

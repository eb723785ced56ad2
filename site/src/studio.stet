// The cake that's being drawn.
import router
import storage
import extra/undo
import widgets/toasts
import ./appraisal { appraise }
import ./drawn { Drawn, recipe_of }
import ./pantry
import ./prospect { Puzzle }
import ./recipes { Recipe }
import ./rules/cake { max_corners }
import ./rules/geometry { Edge, Point }
import ./rules/outline_text { read_outline, write_outline }
import ./rules/vector { Vector }
import ./sketch { Stroke, Tool }

pub const address: Href = "?draw=cake"
pub live is_open = router.query("draw") is not none

// The browser keeps the drawing, and every tab shows the same one.
live draft = storage.slot(
  "out-of-the-mold-draft",
  Drawn { name: "", outline: "" },
  on.outside_change: start_afresh(),
)

pub live name = @draft.value.name
live settled: List<Point> = read_outline(@draft.value.outline) else []

pub var history = undo.History<Drawn>.new(max_steps: 200)

// Whether the last step for Undo is a name that's being typed.
var is_renaming = false

// The stroke that's under way, and the pointer that's making it.
var held: (Stroke, Int)? = none
pub live holder: Int? = @held.map(((_, pointer)) => pointer)

pub live corners: List<Point> = if @held is some((stroke, _)) { stroke.corners() } else { @settled }
pub live trail: List<Vector> = if @held is some((stroke, _)) { stroke.trail() } else { [] }

// Whether a line is being drawn by hand, to replace the outline.
pub live is_tracing = @trail.size > 1

// The cake as it would be baked, if its outline is sound.
pub live preview: Recipe? = recipe_of(Drawn { name: @name, outline: write_outline(@corners) })

// This takes too long to redo at every move of the pointer, so it waits for the stroke to end.
pub live appraisal = appraise(@settled)
pub live faults: List<Edge> = if @corners == @settled { @appraisal.faults() } else { [] }

// It's none unless the outline can be baked.
pub live puzzle: Puzzle? = if @appraisal is :bakeable(puzzle) { puzzle } else { none }

// Whether a stroke is making something else of the outline that was appraised.
pub live is_changing = @corners != @settled or @is_tracing

// However many letters are typed in a row, they're one step for Undo.
pub fn rename(text: Str) {
  if not @is_renaming { @history.record(@draft.value) }
  @draft.set(Drawn { ..@draft.value, name: text })
  @is_renaming = true
}

pub fn change_to(outline: [Point]) { replace_draft(@name, outline) }

// This is one step for Undo.
fn replace_draft(new_name: Str, outline: [Point]) {
  cancel_stroke()
  changed = Drawn { name: new_name, outline: write_outline(outline) }
  if changed == @draft.value { return }
  @history.record(@draft.value)
  keep(changed)
}

pub fn undo_change() {
  cancel_stroke()
  var drawn = copy @draft.value
  if @history.undo(edit drawn) { keep(drawn) }
}

pub fn redo_change() {
  cancel_stroke()
  var drawn = copy @draft.value
  if @history.redo(edit drawn) { keep(drawn) }
}

fn keep(drawn: Drawn) {
  @draft.set(drawn)
  @is_renaming = false
}

// Undo, or a stroke that's under way, would wipe out what another tab has drawn.
fn start_afresh() {
  cancel_stroke()
  @history.clear()
  @is_renaming = false
}

pub fn press(at: Vector, pointer: Int, tool: Tool) {
  if @held is not none { return }
  stroke = Stroke.begin(@settled, at, tool)
  if stroke.lacks_room() {
    toasts.show("There's no room for another corner. A cake can have at most {max_corners}.")
  }

  @held = (stroke, pointer)
}

pub fn drag(at: Vector, pointer: Int) {
  if @holder == pointer and edit @held is some((stroke, _)) { stroke.drag_to(at) }
}

pub fn let_go(pointer: Int) {
  if @holder == pointer and @held is some((stroke, _)) { change_to(stroke.finish()) }
}

pub fn cancel_stroke() { @held = none }

// A stroke's end is never heard if the studio closes in the middle of it.
task drop_stroke {
  restart on @is_open

  cancel_stroke()
}

pub fn reshape(recipe: Recipe) {
  replace_draft(recipe.name, recipe.cake.corners())
  router.push(address)
}

pub fn bake() {
  cancel_stroke()
  if @puzzle is not none and @preview is some(recipe) {
    pantry.keep_drawn(recipe)
    router.push(recipe.address())
  }
}

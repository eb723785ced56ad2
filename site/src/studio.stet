// The cake that's being drawn.
import router
import extra/undo
import ./drawn { Drawn, recipe_of }
import ./recipes { Recipe }
import ./rules/cake { Cake, Flaw, max_corners }
import ./rules/fewest { Survey }
import ./rules/geometry { Edge, Point, edges_around }
import ./rules/outline_text { write_outline }
import ./rules/vector { Vector }
import ./sketch { Stroke }
import ./words { Tone }

pub const address: Href = "?draw=cake"
pub live is_open = router.query("draw") is not none

pub var name = ""
pub var history = undo.History<List<Point>>.new(max_steps: 200)
var settled = List<Point>()

// The stroke that's under way, and the pointer that's making it.
var held: (Stroke, Int)? = none

pub live corners: List<Point> = if @held is some((stroke, _)) { stroke.corners() } else { @settled }
pub live trail: List<Vector> = if @held is some((stroke, _)) { stroke.trail() } else { [] }

// The cake as it would be baked, if its outline is sound.
pub live preview: Recipe? = recipe_of(Drawn { name: @name, outline: write_outline(@corners) })

// This takes too long to redo at every move of the pointer, so it waits for the stroke to end.
pub live review = review_of(@settled)
pub live faults: List<Edge> = if @corners == @settled { @review.faults } else { [] }

// Whether an outline is ready to bake, and if it isn't, which edges are to blame.
pub data Review { tone: Tone, text: Text, faults: List<Edge> = [] }

fn review_of(outline: [Point]) -> Review {
  cake = Cake(outline) catch flaw { return review_flaw(outline, flaw) }
  survey = Survey(cake)
  goal = survey.fewest_sections()
  if words.why_hopeless(goal) is some(text) {
    return Review { tone: :bad, text, faults: survey.trapped_edges().map(edge => cake.edges[edge]) }
  }

  Review { tone: :good, text: "Ready to bake. It will need at least {goal else 0} sections." }
}

fn review_flaw(outline: [Point], flaw: Flaw) -> Review {
  match flaw {
    :too_few_corners => Review {
      tone: :plain,
      text: "Draw a loop on the moon, or tap out three corners or more.",
    }
    :crossing(a, b) => {
      edges = edges_around(outline)
      Review {
        tone: :bad,
        text: "The red edges touch. Move a corner to part them.",
        faults: [edges[a], edges[b]],
      }
    }
    :too_many_corners | :too_wide => panic("a stroke keeps within the limits")
  }
}

pub fn rename(text: Str) { @name = text }

// Every change to the outline comes through here, as one step for Undo.
pub fn change_to(outline: [Point]) {
  @held = none
  if outline == @settled { return }
  @history.record(@settled)
  @settled = outline
}

pub fn undo_change() {
  @held = none
  @history.undo(edit @settled)
}

pub fn redo_change() {
  @held = none
  @history.redo(edit @settled)
}

pub fn press(at: Vector, pointer: Int) {
  if @held is none { @held = (Stroke.begin(@settled, at), pointer) }
}

pub fn drag(at: Vector, pointer: Int) {
  if edit @held is some((stroke, holder)) and holder == pointer { stroke.drag_to(at) }
}

pub fn let_go(pointer: Int) {
  if @held is some((stroke, holder)) and holder == pointer { change_to(stroke.finish()) }
}

pub fn cancel_stroke() { @held = none }

// A stroke's end is never heard if the studio closes in the middle of it.
task drop_stroke {
  restart on @is_open

  cancel_stroke()
}

pub fn reshape(recipe: Recipe) {
  change_to(recipe.cake.corners())
  @name = recipe.name
  router.push(address)
}

// Going to a drawn cake's address is what puts it on the shelf.
pub fn bake() {
  cancel_stroke()
  if @review.tone == :good and @preview is some(recipe) { router.push(recipe.address()) }
}

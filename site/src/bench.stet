// The cake that's on the workbench, its mold, and the changes that are being made to it.
import router
import extra/undo
import widgets/toasts
import ./drawn { Drawn, recipe_of }
import ./gesture { Gesture, Grip, grip_at }
import ./pantry
import ./recipes { Recipe, house_recipes }
import ./rules/compass
import ./rules/fewest { Survey }
import ./rules/goal { Goal }
import ./rules/mold { Mold, Wood }
import ./rules/sawing
import ./rules/vector { Vector }

// It's none if the address names a cake that can't be found, or holds one that isn't sound.
live asked_for: Recipe? = if router.query("outline") is some(outline) {
  recipe_of(Drawn { name: router.query("name") else "", outline })
} else if router.query("cake") is some(id) {
  house_recipes.first_where(each => each.id == id)
} else {
  house_recipes[0]
}

pub var recipe: Recipe = @asked_for else house_recipes[0]
pub var history = undo.History<Mold>.new(max_steps: 200)
var settled = pantry.mold_for(@recipe)
var chosen_wood = Wood.pear

// The gesture that's under way, and the pointer that's making it.
var held: (Gesture, Int)? = none

// What a press would take hold of, while a mouse is over the board.
pub live hovered: Grip? = if @held is none and @mouse is some(at) {
  grip_at(@mold, at)
} else {
  none
}

var mouse: Vector? = none

pub live mold: Mold = if @held is some((gesture, _)) { gesture.mold } else { @settled }

// The place of the chosen section. If that has been joined to another, the first stands in.
pub live chosen: Int = @mold.place_of(@chosen_wood) else 0

live survey = Survey(@recipe.cake)
pub live goal = Goal.of(@survey.fewest_sections())

// What's proved about the goal only holds for molds of the cake that was surveyed.
tested claim @mold.cake == @survey.cake

task follow_address {
  restart on @asked_for

  if @asked_for is none {
    toasts.show("That link doesn't lead to a cake.", kind: :warning)
  }

  @recipe = @asked_for else house_recipes[0]
  if @recipe.is_drawn { shelve() }
  take_up_kept()
}

// A link adds its cake to the shelf. If it's there already, it goes by the name that it has there.
fn shelve() {
  known = pantry.drawn_recipes.first_where(each => each.id == @recipe.id)
    else return pantry.keep_drawn(@recipe)
  if known.name != @recipe.name { router.replace(known.address()) }
}

live kept = pantry.mold_for(@recipe)

// Undo would wipe out another tab's work, so it starts afresh from there.
task follow_other_tabs {
  restart on @kept

  if @kept == @settled { return }
  pin_choice()
  take_up_kept()
}

fn take_up_kept() {
  @settled = @kept
  @held = none
  @history.clear()
}

pub fn choose(place: Int) { @chosen_wood = @mold.sections[place].wood }

// A stand-in becomes the choice before the mold changes. Otherwise a new section that reused the
// lost one's wood, or another that came to be first, would take its place.
fn pin_choice() { choose(@chosen) }

// Every change to the mold comes through here, as one step for Undo.
pub fn change_to(changed: Mold) {
  pin_choice()
  @held = none
  if changed == @settled { return }
  @history.record(@settled)
  @settled = changed
  save()
}

pub fn turn_arrow(steps: Int) {
  change_to(sawing.aim(@mold, @chosen, compass.turned(@mold.sections[@chosen].pull, steps)))
}

pub fn start_over() { change_to(sawing.solid(@recipe.cake)) }

pub fn undo_change() {
  @held = none
  if @history.undo(edit @settled) { save() }
}

pub fn redo_change() {
  @held = none
  if @history.redo(edit @settled) { save() }
}

fn save() { pantry.keep_mold(@recipe.id, @settled) }

pub fn press(at: Vector, pointer: Int) {
  if @held is not none { return }
  grip = grip_at(@mold, at) else return
  gesture = Gesture.begin(@mold, grip, at) else return explain_no_seam()
  @held = (gesture, pointer)
  choose(gesture.place)
}

fn explain_no_seam() {
  toasts.show(
    if @mold.sections.size == Wood.all.size {
      "A mold can have at most {Wood.all.size} sections."
    } else {
      "No straight seam can get from there to the rim."
    }
  )
}

pub fn drag(at: Vector, pointer: Int) {
  if edit @held is some((gesture, holder)) and holder == pointer { gesture.drag_to(at) }
}

pub fn let_go(pointer: Int) {
  if @held is some((gesture, holder)) and holder == pointer { change_to(gesture.finish()) }
}

pub fn cancel_gesture() { @held = none }

// A gesture's end is never heard if the studio takes the board's place in the middle of it.
task drop_gesture {
  restart on router.url

  cancel_gesture()
}

pub fn hover(at: Vector?) { @mouse = at }

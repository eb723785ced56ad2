// What the browser keeps between visits: the cakes that have been drawn, each cake's mold, and the
// best that it has been done in.
import json { Json }
import storage
import ./drawn { Drawn, recipe_of }
import ./recipes { Recipe }
import ./rules/mold { Mold, Section }
import ./rules/sawing

pub data Best { sections: Int, is_perfect: Bool }
Best is Json

data Progress { sections: List<Section> = [], best: Best? = none }
Progress is Json

// The keys are the recipes' ids.
data Saved { progress: Map<Text, Progress> = Map(), drawn: List<Drawn> = [] }
Saved is Json

live store = storage.slot("out-of-the-mold", Saved {})

// Saved seams are checked like any others, since the cake or the text may have changed.
pub fn mold_for(recipe: Recipe) -> Mold {
  sections = @store.value.progress.get(recipe.id)?.sections else []
  Mold.of(recipe.cake, sections) else sawing.solid(recipe.cake)
}

pub fn keep_mold(id: Str, mold: Mold) {
  @store.change(
    saved => saved.progress.get_or_insert(id, Progress {}).sections = copy mold.sections
  )
}

pub fn best_for(id: Str) -> Best? { @store.value.progress.get(id)?.best }

pub fn record_success(id: Str, success: Best) {
  @store.change(saved => {
    edit progress = saved.progress.get_or_insert(id, Progress {})
    if progress.best is some(best) and best.sections <= success.sections { return }
    progress.best = success
  })
}

// This is a step of its own, so that saving a mold doesn't work out every recipe again.
live drawings = @store.value.drawn
pub live drawn_recipes = @drawings.filter_map(drawing => recipe_of(drawing))

// A cake that's already there only takes the new name.
pub fn keep_drawn(recipe: Recipe) {
  @store.change(saved => {
    if edit saved.drawn.first_where(each => each.outline == recipe.id) is some(known) {
      known.name = copy recipe.name
    } else {
      saved.drawn.push(Drawn { name: recipe.name, outline: recipe.id })
    }
  })
}

pub fn remove_drawn(id: Str) {
  @store.change(saved => {
    saved.drawn.retain(each => each.outline != id)
    _ = saved.progress.swap_remove(id)
  })
}

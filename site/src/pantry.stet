// What the browser keeps between visits: each cake's mold, and the best that it has been done in.
import json { Json }
import storage
import ./recipes { Recipe }
import ./rules/mold { Mold, Section }
import ./rules/sawing

pub data Best { sections: Int, is_perfect: Bool }
Best is Json

data Progress { sections: List<Section> = [], best: Best? = none }
Progress is Json

// The keys are the recipes' ids.
data Saved { progress: Map<Text, Progress> = Map() }
Saved is Json

live store = storage.slot("out-of-the-mold", Saved {})

// Saved seams are checked like any others, since the cake or the text may have changed.
pub fn mold_for(recipe: Recipe) -> Mold {
  sections = @store.value.progress.get(recipe.id)?.sections else []
  Mold.of(recipe.cake, sections) else sawing.solid(recipe.cake)
}

pub fn keep_mold(id: Str, mold: Mold) {
  @store.change(
    saved => saved.progress.get_or_insert(id, Progress {}).sections = copy mold.sections
  )
}

pub fn best_for(id: Str) -> Best? { @store.value.progress.get(id)?.best }

pub fn record_success(id: Str, success: Best) {
  @store.change(saved => {
    edit progress = saved.progress.get_or_insert(id, Progress {})
    if progress.best is some(best) and best.sections <= success.sections { return }
    progress.best = success
  })
}

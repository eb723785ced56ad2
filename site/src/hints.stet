// Hints give away one seam of a best mold at a time, and then the whole of it.
import widgets/toasts
import ./bench
import ./rules/geometry { Edge }
import ./rules/mold { Mold, seam }
import ./search

var found: Mold? = none
var given = 0

live solution: Mold? = if @found?.cake == bench.recipe.cake { @found } else { none }

// A hint goes once the player has sawn exactly that seam.
pub live seams: List<Edge> = if @solution is some(mold) {
  made = bench.mold.sections.map(section => seam(bench.mold.cake, section))
  mold.sections.first_items(@given)
    .map(section => seam(mold.cake, section))
    .filter(line => not made.has(line))
} else {
  []
}

// Unlike "What next?", Hint stays on for a cake that needs too many sections, and finds nothing.
pub live can_ask = bench.goal is not :hopeless(:trapped)

pub live are_all_given = @solution?.sections.size == @given

pub action ask() {
  restart if running

  if @solution is some(mold) {
    if @are_all_given { bench.change_to(mold) } else { @given += 1 }
    return
  }

  // A hard cake can take a moment, in which the player may move on to another.
  cake = bench.recipe.cake
  @found = await search.find_mold(cake)
  @given = 1
  if @found is none and cake == bench.recipe.cake {
    doubt = if search.is_bench_confirmed {
      ""
    } else {
      " It may need more sections than the least."
    }

    toasts.show("No hint turned up for this cake.{doubt}")
  }
}

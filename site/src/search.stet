// Looks for a mold for the drawn cake that's on show, in the studio or on the bench.
import worker
import ./bench
import ./pantry
import ./prospect { Finding, Prospect, Puzzle, prospect_of }
import ./rules/cake { Cake }
import ./rules/mold { Mold }
import ./rules/outline_text { write_outline }
import ./studio

var latest: Finding? = none

// The nine cakes need no search, since each is known to meet its goal.
live bench_puzzle: Puzzle? = if bench.recipe.is_drawn {
  Puzzle.of(bench.recipe.cake, bench.goal)
} else {
  none
}

live on_show: Cake? = if studio.is_open { studio.puzzle?.cake } else { @bench_puzzle?.cake }

pub live is_bench_confirmed =
  not bench.recipe.is_drawn or @bench_puzzle.map(puzzle => prospect_for(puzzle)) == :confirmed

pub live bench_caution: Text? = if @bench_puzzle is some(puzzle) {
  prospect.caution(prospect_for(puzzle), puzzle.goal)
} else {
  none
}

// A search speaks only for the studio's settled outline, and not for what a stroke is making of it.
pub live studio_prospect: Prospect? = if studio.puzzle is some(puzzle) and not studio.is_changing {
  prospect_for(puzzle)
} else {
  none
}

fn prospect_for(puzzle: Puzzle) -> Prospect {
  best = pantry.best_for(write_outline(puzzle.cake.corners()))
  prospect_of(puzzle, @latest, best?.sections)
}

task search_by_itself {
  restart on @on_show

  if @on_show is some(cake) and @latest?.cake != cake { _ = await find_mold(cake) }
}

// A search that found nothing is tried again, as its worker may have failed to load.
pub fn find_mold(cake: Cake) -> Mold? {
  if @latest?.cake == cake and @latest?.mold is some(mold) { return mold }
  finding = await worker.run(() => Finding.search(cake)) else Finding.nothing(cake)

  // A search for a hint can outlast its cake's time on show, and mustn't displace the next cake's.
  if cake == @on_show { @latest = finding }
  finding.mold
}

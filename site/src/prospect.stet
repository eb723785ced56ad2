// What's known about whether a cake can be done in as few sections as its shape demands.
import ./rules/cake { Cake }
import ./rules/goal { Goal }
import ./rules/mold { Mold }
import ./rules/release { comes_out_whole }
import ./rules/solver

// A cake that isn't known to be hopeless, and its "Needs at least".
pub data Puzzle { cake: Cake, goal: Int }

pub fn Puzzle.of(cake: Cake, goal: Goal) -> Puzzle? {
  if goal is :at_least(count) { Puzzle { cake: copy cake, goal: count } } else { none }
}

// What a search of one cake came to.
pub type Finding { pub readonly cake: Cake, pub readonly mold: Mold? }
  claim if @mold is some(mold) { mold.cake == @cake and comes_out_whole(mold) }

pub fn Finding.search(cake: Cake) -> Finding {
  Finding { cake: copy cake, mold: solver.solve(cake) }
}

pub fn Finding.nothing(cake: Cake) -> Finding { Finding { cake: copy cake, mold: none } }

pub type Prospect = confirmed | searching | freed_with_more | never_freed

// The finding may be of any cake. `best` is the fewest sections that the player has freed this one
// with.
pub fn prospect_of(puzzle: Puzzle, finding: Finding?, best: Int?) -> Prospect {
  // Nothing is promised unless the player has done it, or there's a mold that does.
  claim if result == :confirmed {
    best == puzzle.goal or any mold: Mold {
      mold.cake == puzzle.cake and mold.sections.size == puzzle.goal and comes_out_whole(mold)
    }
  }

  // A search of another cake neither confirms this one nor casts doubt on it.
  claim if finding?.cake != puzzle.cake and best != puzzle.goal { result == :searching }

  // A cake that the player has freed is never said to be perhaps impossible.
  claim if best is some(count) and count >= puzzle.goal { result != :never_freed }

  if best == puzzle.goal { return :confirmed }
  searched = finding else return :searching
  if searched.cake != puzzle.cake { return :searching }
  if searched.mold?.sections.size == puzzle.goal { return :confirmed }
  if best is some(count) and count > puzzle.goal { :freed_with_more } else { :never_freed }
}

pub fn caution(prospect: Prospect, goal: Int) -> Text? {
  doubt = "No mold with {goal} sections has turned up. It may need more"
  match prospect {
    :confirmed | :searching => none
    :freed_with_more => "{doubt}."
    :never_freed => "{doubt}, or be impossible."
  }
}

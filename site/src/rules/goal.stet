// Whether a cake is worth trying, going by its shape alone, and with how few sections.
import ./fewest { is_unbeatable, spares_cake }
import ./mold { Mold, Wood, has_no_more_sections_than_woods }

// A cake that isn't hopeless may still need more sections than its goal, or be impossible.
pub type Goal = at_least(sections: Int) | hopeless(Hopelessness)

// Some of the wood has no straight way out, or the cake needs more sections than there are woods.
pub type Hopelessness = trapped | too_many(sections: Int)

// `fewest` is what the cake's survey found.
pub fn Goal.of(fewest: Int?) -> Goal {
  claim result.fewest_sections() == fewest

  // A player is never told to give up on a cake that could be freed.
  claim every mold: Mold {
    if result is :hopeless(_) and is_unbeatable(fewest, mold.cake) { not spares_cake(mold) }
  } by {
    has_no_more_sections_than_woods(mold)
  }

  count = fewest else return :hopeless(:trapped)
  if count <= Wood.all.size { :at_least(count) } else { :hopeless(:too_many(count)) }
}

// The figure for "Needs at least". Only a trapped cake has none.
pub fn Goal.fewest_sections(self) -> Int? {
  match self {
    :at_least(count) | :hopeless(:too_many(count)) => count
    :hopeless(:trapped) => none
  }
}

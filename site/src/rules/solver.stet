// Searches for a mold with the fewest sections, for hints. It only guesses, and the rules judge.
import random
import ./cake { Cake }
import ./compass { toward }
import ./fewest { Survey }
import ./goal { Goal }
import ./mold { Mold, Section, Wood }
import ./release { comes_out_whole, outcome }
import ./sawing
import ./vector { Vector }

const max_attempts = 200

// It's none if the search gives up, which doesn't mean that there's no such mold.
pub fn solve(cake: Cake) -> Mold? {
  claim if result is some(mold) { mold.cake == cake and comes_out_whole(mold) }

  survey = Survey(cake)
  :at_least(count) = Goal.of(survey.fewest_sections()) else return none

  var rng = random.new(1)
  for _ in 0..max_attempts {
    corners = guess_corners(survey, cake.edges.size, count, edit rng)
    sawn = guess_seams(cake, survey, corners, edit rng) else continue
    mold = find_order(sawn, survey) else continue
    if comes_out_whole(mold) { return mold }
  }

  none
}

// Picks each corner in turn, from those that leave few enough edges for the remaining sections.
fn guess_corners(survey: Survey, edge_count: Int, count: Int, edit rng: random.Rng) -> List<Int> {
  starts = List
    .filled_by(edge_count, corner => corner)
    .filter(corner => survey.sections_to_cover(corner, edge_count) == count)
  var corners: List<Int> = [starts[rng.below(starts.size)]], edges_left = edge_count
  while corners.size < count {
    corner = corners[corners.size - 1]
    spans = List.filled_by(survey.reach_of(corner), i => i + 1).filter(span => {
      survey.sections_to_cover(corner + span, edges_left - span) == count - corners.size
    })

    span = spans[rng.below(spans.size)]
    corners.push((corner + span) % edge_count)
    edges_left -= span
  }

  corners
}

// A seam should point roughly where the wood on each side of it could go. At a sharp corner the two
// sides have few such ways in common, or none, so half of the guesses go by one side alone.
fn guess_seams(cake: Cake, survey: Survey, corners: [Int], edit rng: random.Rng) -> Mold? {
  var sections = List<Section>()
  for i, corner in corners {
    sides = [corner, (corner - 1).floor_mod(cake.edges.size)]
    var ways = survey.shared_ways_out(sides)
    if ways.is_empty() or rng.below(2) == 0 { ways = survey.shared_ways_out([sides[rng.below(2)]]) }
    way = Vector.of(toward(ways[rng.below(ways.size)]))
    peg = sawing.peg_ahead(Vector.of(cake.corner(corner)), way)
    sections.push(Section { wood: Wood.all[i], corner, peg, pull: 0 })
    sections[i].peg = (try sawing.with_clear_seam(cake, sections, i, peg)).sections[i].peg
  }

  Mold.of(cake, sections)
}

// Taking a section away never traps another, so any that can go next may as well.
fn find_order(take mold: Mold, survey: Survey) -> Mold? {
  claim if result is some(ordered) { ordered.cake == old mold.cake }

  for place in 0..mold.sections.size { mold = try with_next_released(mold, place, survey) }
  mold
}

fn with_next_released(mold: Mold, place: Int, survey: Survey) -> Mold? {
  for candidate in place..mold.sections.size {
    moved = sawing.reorder(mold, candidate, place)
    for heading in survey.shared_ways_out(moved.carved(place)) {
      aimed = sawing.aim(moved, place, heading)
      if outcome(aimed, place).is_released() { return aimed }
    }
  }

  none
}

// Why making each section as long as it can be never takes more sections than a real mold has:
// each stride gets at least as far as that mold's next seam.
part of fewest

spec fn strides(reach: [Int], corner: Int, covered: Int, edge_count: Int) -> Int {
  require reach.size > 0, corner >= 0, covered >= 0, every length in reach { length > 0 }
  decreases max(edge_count - covered, 0)

  if covered >= edge_count { return 0 }
  1 + strides(reach, corner, covered + reach[(corner + covered) % reach.size], edge_count)
}

// How many of a section's edges there are from this one on.
spec fn edges_left(mold: Mold, place: Int, edge: Int) -> Int {
  require 0 <= place < mold.sections.size

  mold.span(place) - steps_around(mold.sections[place].corner, edge, mold.cake.edges.size)
}

proof fn reach_gets_to_next_seam(survey: Survey, mold: Mold, place: Int, edge: Int) {
  require mold.cake == survey.cake, 0 <= place < mold.sections.size, mold.carved(place).has(edge)
  require clears(mold, place, mold.cake.edges)
  claim survey.reach[edge] >= edges_left(mold, place, edge) >= 1

  count = mold.cake.edges.size
  prove every steps in 0..edges_left(mold, place, edge) {
    is_way_out(mold.sections[place].pull, mold.cake.edges[stepped(edge, steps, count)], mold.cake)
  } by {
    clearing_takes_a_way_out(mold, place, stepped(edge, steps, count))
  }

  prove is_out_of_reach(survey.reach[edge], edge, survey.cake)
}

// How many edges it is from the first section's seam to this one's, or all the way round to its
// own.
spec fn mark(section: Section, mold: Mold) -> Int {
  steps = section.corner - mold.sections[0].corner
  if steps > 0 { steps } else { steps + mold.cake.edges.size }
}

spec fn seams_after(covered: Int, sections: [Section], mold: Mold) -> Int {
  sections.count(section => mark(section, mold) > covered)
}

proof fn passing_a_seam(from: Int, to: Int, passed: Section, sections: [Section], mold: Mold) {
  require from < mark(passed, mold) <= to
  claim seams_after(to, sections, mold) + (if sections.has(passed) { 1 } else { 0 })
    <= seams_after(from, sections, mold)

  if sections.size > 0 {
    passing_a_seam(from, to, passed, sections[..sections.size - 1], mold)
  }
}

proof fn next_seam_is_marked(mold: Mold, place: Int, covered: Int) {
  spec edge = stepped(mold.sections[0].corner, covered, mold.cake.edges.size)

  require 0 <= place < mold.sections.size,
    0 <= covered < mold.cake.edges.size,
    mold.carved(place).has(edge)

  claim mark(mold.clockwise_neighbor(place), mold) == covered + edges_left(mold, place, edge)
}

proof fn strides_keep_up(survey: Survey, mold: Mold, covered: Int) {
  spec (start, count) = (mold.sections[0].corner, mold.cake.edges.size)

  require mold.cake == survey.cake,
    spares_cake(mold),
    covered >= 0,
    every length in survey.reach { length > 0 }
  decreases max(count - covered, 0)

  claim strides(survey.reach, start, covered, count) <= seams_after(covered, mold.sections, mold)

  if covered >= count { return }
  edge = stepped(start, covered, count)
  place = mold.owner(edge)
  reach_gets_to_next_seam(survey, mold, place, edge)
  next_seam_is_marked(mold, place, covered)
  passing_a_seam(
    covered,
    covered + survey.reach[edge],
    mold.clockwise_neighbor(place),
    mold.sections,
    mold,
  )
  strides_keep_up(survey, mold, covered + survey.reach[edge])
}

proof fn no_mold_takes_fewer(survey: Survey, mold: Mold) {
  require mold.cake == survey.cake, spares_cake(mold)
  claim every length in survey.reach { length > 0 }
  claim strides(survey.reach, mold.sections[0].corner, 0, survey.reach.size) <= mold.sections.size

  prove every edge, length in survey.reach { length > 0 } by {
    reach_gets_to_next_seam(survey, mold, mold.owner(edge), edge)
  }

  strides_keep_up(survey, mold, 0)
}

// The fewest sections that a cake could possibly need. This ignores the seams and the order, so no
// mold can do better, though a cake that a player draws may need more.
import ./cake { Cake }
import ./compass { Heading, heading_count, toward }
import ./geometry { Edge, Point, are_apart, is_end, meet_only_at_ends, steps_around }
import ./mold { Mold, seam }
import ./opening { clears }
import ./proofs/pocket { is_sawn, lies_between, pocket_has_a_face }
import ./proofs/seams { section_is_sawn, starting_at, stepped }
import ./proofs/stacking {
  Way, crossing, edges_stack, ends_are_on_line, has_width, is_abreast, is_askew, is_behind, lane_of,
  products_cancel, reversing_keeps_clear, reversing_keeps_place, side_of, sign_of_product,
}
import ./sweep { lane, leads, runs_into, strikes }

part proofs/ways_out

pub type Survey {
  // For each edge, the headings along which the wood against it would get clear of the cake.
  ways_out: List<List<Heading>>,
  // For each corner, the most edges that a section starting there could have.
  reach: List<Int>,
}

pub fn Survey.new(cake: Cake) -> Survey {
  ways_out = cake.edges.map(edge => ways_out_from(edge, cake))
  Survey { ways_out, reach: List.filled_by(ways_out.size, corner => reach_from(corner, ways_out)) }
}

spec fn is_way_out(heading: Heading, edge: Edge, cake: Cake) -> Bool {
  opaque

  not leads(edge.reversed(), toward(heading))
    and every other in cake.edges { not is_in_the_way(other, edge, toward(heading)) }
}

// A section that clears the cake is pulled along a way out for each of its edges.
pub proof fn clearing_takes_a_way_out(mold: Mold, place: Int, edge: Int) {
  require 0 <= place < mold.sections.size,
    clears(mold, place, mold.cake.edges),
    mold.carved(place).has(edge)
  claim is_way_out(mold.sections[place].pull, mold.cake.edges[edge], mold.cake)

  nothing_is_in_the_way(mold, place, edge, edge)
  prove every i, other in mold.cake.edges {
    not is_in_the_way(other, mold.cake.edges[edge], mold.pull(place))
  } by {
    nothing_is_in_the_way(mold, place, edge, i)
  }
}

fn ways_out_from(edge: Edge, cake: Cake) -> List<Heading> {
  claim every heading: Heading { result.has(heading) == is_way_out(heading, edge, cake) }

  List<Heading>.filled_by(heading_count, heading => heading).filter(heading => {
    pull = toward(heading)
    not leads(edge.reversed(), pull)
      and not cake.edges.any(other => is_in_the_way(other, edge, pull))
  })
}

// Whether the wood against one edge of the cake would be pulled into another.
fn is_in_the_way(other: Edge, edge: Edge, pull: Point) -> Bool {
  if leads(edge, pull) { return strikes(edge, other, pull) }

  // The edge runs exactly along the pull, so its wood is in the lanes just to one side of it.
  (target, own) = (other.reversed(), lane(edge.from, pull))
  (left, right) = (lane(target.from, pull), lane(target.to, pull))
  if pull.x * (edge.to.x - edge.from.x) + pull.y * (edge.to.y - edge.from.y) > 0 {
    left < own <= right and target.side(edge.from) > 0
  } else {
    left <= own < right and target.side(edge.to) > 0
  }
}

fn reach_from(corner: Int, ways_out: [List<Heading>]) -> Int {
  var shared = copy ways_out[corner]
  for span in 0..ways_out.size {
    shared.retain(heading => ways_out[(corner + span) % ways_out.size].has(heading))
    if shared.is_empty() { return span }
  }

  ways_out.size
}

// The edges that no wood can get away from, in any direction.
pub fn Survey.trapped_edges(self) -> List<Int> {
  List.filled_by(@reach.size, edge => edge).filter(edge => @reach[edge] == 0)
}

// It's none if an edge is trapped.
pub fn Survey.fewest_sections(self) -> Int? {
  if @reach.has(0) { return none }
  List.filled_by(@reach.size, corner => @sections_to_cover(corner, @reach.size)).min()
}

// How many sections it takes to cover this many edges from a corner. Making each as long as it can
// be is never worse than stopping short.
pub fn Survey.sections_to_cover(self, corner: Int, edge_count: Int) -> Int {
  require not @reach.has(0)

  var covered = 0, count = 0
  while covered < edge_count {
    covered += @reach_of(corner + covered)
    count += 1
  }

  count
}

pub fn Survey.reach_of(self, corner: Int) -> Int { @reach[corner % @reach.size] }

pub fn Survey.shared_ways_out(self, edges: [Int]) -> List<Heading> {
  @ways_out[edges[0]].filter(heading => edges.all(edge => @ways_out[edge].has(heading)))
}

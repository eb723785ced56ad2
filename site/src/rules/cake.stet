// A cake is an outline that fits in the block and never touches itself.
import ./geometry {
  Edge, Fractions, Point, are_apart, finds_every_touch, is_common_point, edges_around, is_loop,
  never_touches_itself, next_around,
}

part proofs/cake

// This leaves a ring of wood around the cake, for the fans and their arrows.
pub const max_radius = 760

// More corners than this would be too close together to pick with a finger.
pub const max_corners = 80

// Why an outline can't be a cake. `crossing` has the numbers of two edges that touch.
pub type Flaw = too_few_corners | too_many_corners | too_wide | crossing(Int, Int)

pub type Cake { pub readonly edges: List<Edge> }
  claim 3 <= @edges.size <= max_corners
  claim every edge in @edges { fits(edge.from) }
  claim is_loop(@edges)
  claim never_touches_itself(@edges)
  claim is_clockwise(@edges)

pub proof fn only_neighbors_meet(cake: Cake, a: Int, b: Int, at: Fractions) {
  spec count = cake.edges.size

  require 0 <= a < count, 0 <= b < count, is_common_point(cake.edges[a], cake.edges[b], at)

  claim a == b or next_around(a, count) == b or next_around(b, count) == a

  finds_every_touch(cake.edges[a], cake.edges[b], at)
  prove cake.edges[a].to == cake.corner(next_around(a, count))
  prove cake.edges[b].to == cake.corner(next_around(b, count))
}

// The corner that's furthest from the middle can't be a dent, so an outline turns there the way
// that it runs.
pub spec fn is_clockwise(edges: [Edge]) -> Bool {
  any arriving in edges {
    any leaving in edges { turns_right_at_outermost(edges, arriving, leaving) }
  }
}

pub spec fn turns_right_at_outermost(edges: [Edge], arriving: Edge, leaving: Edge) -> Bool {
  arriving.to == leaving.from
    and arriving.side(leaving.to) >= 0
    and every edge in edges { edge.from.radius_squared() <= leaving.from.radius_squared() }
}

// The corners may run either way round. A cake's always run clockwise.
pub fn Cake.new(corners: [Point]) -> Cake {
  claim if succeeds {
    result.corners() == corners or result.corners() == corners.reversed()
  }

  if corners.size < 3 { fail Flaw.too_few_corners }
  if corners.size > max_corners { fail Flaw.too_many_corners }
  if not corners.all(fits) { fail Flaw.too_wide }
  edges = edges_around(corners)
  if first_crossing(edges) is some((a, b)) { fail Flaw.crossing(a, b) }
  proof no_crossing_is_enough(edges)

  outermost = edges.find_max_by(edge => edge.to.radius_squared()) else panic("there are edges")
  (arriving, leaving) = (edges[outermost], edges[next_around(outermost, edges.size)])
  if arriving.side(leaving.to) >= 0 {
    prove turns_right_at_outermost(edges, arriving, leaving)
    return Cake { edges }
  }

  reversed = edges_around(corners.reversed())
  proof reversing_keeps_shape(edges, reversed, outermost)
  Cake { edges: reversed }
}

pub fn Cake.corner(self, index: Int) -> Point { @edges[index].from }
pub fn Cake.corners(self) -> List<Point> { @edges.map(edge => edge.from) }

pub fn fits(corner: Point) -> Bool { corner.radius_squared() <= max_radius * max_radius }

fn first_crossing(edges: [Edge]) -> (Int, Int)? {
  claim (result is none) == has_no_crossing(edges)

  for later in 0..edges.size {
    for earlier in 0..later {
      if is_crossing(edges, earlier, later) { return (earlier, later) }
    }
  }

  none
}

spec fn has_no_crossing(edges: [Edge]) -> Bool {
  every later in 0..edges.size {
    every earlier in 0..later { not is_crossing(edges, earlier, later) }
  }
}

fn is_crossing(edges: [Edge], earlier: Int, later: Int) -> Bool {
  (a, b) = (edges[earlier], edges[later])
  if later == earlier + 1 { return folds_back(a, b) }
  if next_around(later, edges.size) == earlier { folds_back(b, a) } else { a.touches(b) }
}

// Neighbors share a corner, so they only count as crossing if one lies along the other.
fn folds_back(first: Edge, second: Edge) -> Bool { first.has(second.to) or second.has(first.from) }

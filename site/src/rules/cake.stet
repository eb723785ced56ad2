// A cake is an outline that fits in the block and never touches itself.
import ./geometry { Edge, Point, double_area, edges_around, next_around }

// This leaves a ring of wood around the cake, for the fans and their arrows.
pub const max_radius = 760

// More corners than this would be too close together to pick with a finger.
pub const max_corners = 80

// Why an outline can't be a cake. `crossing` has the numbers of two edges that touch.
pub type Flaw = too_few_corners | too_many_corners | too_wide | crossing(Int, Int)

pub type Cake { pub readonly edges: List<Edge> }
  claim 3 <= @edges.size <= max_corners

// The corners may run either way round. A cake's always run clockwise.
pub fn Cake.new(corners: [Point]) -> Cake {
  if corners.size < 3 { fail Flaw.too_few_corners }
  if corners.size > max_corners { fail Flaw.too_many_corners }
  if not corners.all(fits) { fail Flaw.too_wide }
  if first_crossing(edges_around(corners)) is some((a, b)) { fail Flaw.crossing(a, b) }

  clockwise = if double_area(corners) > 0 { corners.list() } else { corners.reversed() }
  Cake { edges: edges_around(clockwise) }
}

pub fn Cake.corner(self, index: Int) -> Point { @edges[index].from }
pub fn Cake.corners(self) -> List<Point> { @edges.map(edge => edge.from) }

pub fn fits(corner: Point) -> Bool {
  corner.distance_squared(Point { x: 0, y: 0 }) <= max_radius * max_radius
}

fn first_crossing(edges: [Edge]) -> (Int, Int)? {
  for later in 0..edges.size {
    for earlier in 0..later {
      (a, b) = (edges[earlier], edges[later])
      is_crossing = if later == earlier + 1 {
        folds_back(a, b)
      } else if next_around(later, edges.size) == earlier {
        folds_back(b, a)
      } else {
        a.touches(b)
      }

      if is_crossing { return (earlier, later) }
    }
  }

  none
}

// Neighbors share a corner, so they only count as crossing if one lies along the other.
fn folds_back(first: Edge, second: Edge) -> Bool { first.has(second.to) or second.has(first.from) }

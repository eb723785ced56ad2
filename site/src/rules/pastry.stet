// Pastry as a list of convex pieces, which are easy to cut along a line.
import ./cake { Cake }
import ./geometry { Edge }
import ./vector { Vector }

// Its corners run clockwise.
pub data Piece { corners: List<Vector> }

// A corner that's nearer than this to a cut is on it, but for a rounding error. A cake's own
// corners miss a section's path by a thousandth of a unit or more, if they miss it at all. A
// piece's area would be no guide, since the tip of a needle can have less than a sliver that's left
// by rounding.
const rounding = 0.000000001

// Slices the cake from top to bottom at each of its corners.
pub fn pieces_of(cake: Cake) -> List<Piece> {
  var xs = cake.edges.map(edge => Int(edge.from.x)).sorted()
  xs.dedup()

  var pieces = List<Piece>()
  for i in 1..xs.size {
    (left, right) = (xs[i - 1], xs[i])
    crossing = cake.edges
      .filter(edge => min(edge.from.x, edge.to.x) <= left and right <= max(edge.from.x, edge.to.x))
      .sorted_by(edge => point_at(edge, left).y + point_at(edge, right).y)
    for pair in crossing.chunks(2) {
      (top, bottom) = (pair[0], pair[1])
      corners = [
        point_at(top, left),
        point_at(top, right),
        point_at(bottom, right),
        point_at(bottom, left),
      ]
      pieces.push(Piece { corners })
    }
  }

  pieces
}

fn point_at(edge: Edge, x: Int) -> Vector {
  rise = F64((edge.to.y - edge.from.y) * (x - edge.from.x)) / F64(edge.to.x - edge.from.x)
  Vector { x: F64(x), y: F64(edge.from.y) + rise }
}

pub fn Piece.area(self) -> F64 {
  var doubled = 0.0
  for i in 2..@corners.size {
    doubled += (@corners[i - 1] - @corners[0]).cross(@corners[i] - @corners[0])
  }

  doubled / 2.0
}

pub fn Piece.middle(self) -> Vector {
  var total = Vector { x: 0.0, y: 0.0 }
  for corner in @corners { total += corner }
  total / F64(@corners.size)
}

// The part that's to the right of a line through `point`, if there is any.
pub fn Piece.right_of(self, point: Vector, direction: Vector) -> Piece? {
  ahead = direction.unit()
  depths = @corners.map(corner => {
    depth = ahead.cross(corner - point)
    if depth.abs() < rounding { 0.0 } else { depth }
  })

  if not depths.any(depth => depth > 0.0) { return none }

  var corners = List<Vector>()
  for i, corner in @corners {
    next = (i + 1) % @corners.size
    (here, there) = (depths[i], depths[next])
    if here >= 0.0 { corners.push(corner) }
    if here * there < 0.0 {
      corners.push(corner + (@corners[next] - corner) * (here / (here - there)))
    }
  }

  Piece { corners }
}

// Cuts along parallel lines through each of the points.
pub fn Piece.sliced(self, points: [Vector], direction: Vector) -> List<Piece> {
  var slices = List<Piece>(), rest = self
  for point in points.sorted_by(point => direction.cross(point)) {
    left = rest.right_of(point, -direction) else continue
    slices.push(left)
    rest = rest.right_of(point, direction) else return slices
  }

  slices + [rest]
}

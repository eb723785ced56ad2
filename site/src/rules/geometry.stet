// Points and edges on the board. They're whole numbers, so every test here is exact. The origin is
// the middle of the block, and y points down, as it does on the screen.

part proofs/geometry

pub const block_radius = 1000

pub type Coordinate = Int where -block_radius <= it <= block_radius
pub data Point { x: Coordinate, y: Coordinate }

// Outlines run clockwise on the screen, so a shape's inside is to the right of each of its edges.
pub data Edge { from: Point, to: Point }

pub fn Point.radius_squared(self) -> Int { @x * @x + @y * @y }

pub fn Edge.reversed(self) -> Edge { Edge { from: @to, to: @from } }

// Positive if the point is to the right of the edge's line, negative to its left, and 0 on it.
pub fn Edge.side(self, point: Point) -> Int {
  (@to.x - @from.x) * (point.y - @from.y) - (@to.y - @from.y) * (point.x - @from.x)
}

pub fn Edge.has(self, point: Point) -> Bool {
  @side(point) == 0
    and min(@from.x, @to.x) <= point.x <= max(@from.x, @to.x)
    and min(@from.y, @to.y) <= point.y <= max(@from.y, @to.y)
}

fn Edge.separates(self, other: Edge) -> Bool {
  @side(other.from).sign() * @side(other.to).sign() < 0
}

// A point of each of two edges, as fractions of their lengths over `parts`, which has no limit.
pub spec data Fractions { parts: Int, on_first: Int, on_second: Int }

pub spec fn is_common_point(first: Edge, second: Edge, at: Fractions) -> Bool {
  opaque

  at.parts > 0
    and 0 <= at.on_first <= at.parts
    and 0 <= at.on_second <= at.parts
    and at.parts * first.from.x + at.on_first * (first.to.x - first.from.x)
      == at.parts * second.from.x + at.on_second * (second.to.x - second.from.x)
    and at.parts * first.from.y + at.on_first * (first.to.y - first.from.y)
      == at.parts * second.from.y + at.on_second * (second.to.y - second.from.y)
}

// No touch is ever missed, however slight.
pub proof fn finds_every_touch(first: Edge, second: Edge, at: Fractions) {
  claim if is_common_point(first, second, at) { first.touches(second) }

  if is_common_point(first, second, at) { common_point_touches(first, second, at) }
}

// Whether the two edges have any point in common, even if it's only an end.
pub fn Edge.touches(self, other: Edge) -> Bool {
  (@separates(other) and other.separates(self))
    or @has(other.from)
    or @has(other.to)
    or other.has(@from)
    or other.has(@to)
}

pub spec fn is_end(point: Point, edge: Edge) -> Bool { point == edge.from or point == edge.to }

// The edges don't cross, and neither ends partway along the other.
pub spec fn meet_only_at_ends(a: Edge, b: Edge) -> Bool {
  not (a.separates(b) and b.separates(a))
    and (is_end(b.from, a) or not a.has(b.from))
    and (is_end(b.to, a) or not a.has(b.to))
    and (is_end(a.from, b) or not b.has(a.from))
    and (is_end(a.to, b) or not b.has(a.to))
}

// The edges have no point in common, unless one just begins where the other ends.
pub spec fn are_apart(a: Edge, b: Edge) -> Bool {
  meet_only_at_ends(a, b) and a.from != b.from and a.to != b.to and a != b.reversed()
}

// Each edge begins where the one before it ends.
pub spec fn is_path(edges: [Edge]) -> Bool {
  edges.size > 0 and every i in 1..edges.size { edges[i - 1].to == edges[i].from }
}

pub spec fn is_loop(edges: [Edge]) -> Bool {
  is_path(edges) and edges[edges.size - 1].to == edges[0].from
}

pub spec fn never_touches_itself(edges: [Edge]) -> Bool {
  every i, a in edges {
    a.from != a.to and every j, b in edges { i == j or are_apart(a, b) }
  }
}

// The position after `index` in a ring of `count` things.
pub fn next_around(index: Int, count: Int) -> Int {
  if index + 1 == count { 0 } else { index + 1 }
}

// How many steps clockwise it takes to get from one position to another in a ring.
pub fn steps_around(from: Int, to: Int, count: Int) -> Int {
  if from <= to { to - from } else { to - from + count }
}

// The edges of a closed outline. Edge i runs from corner i to the next one.
pub fn edges_around(corners: [Point]) -> List<Edge> {
  claim result.size == corners.size
  claim every i, edge in result {
    edge == Edge { from: corners[i], to: corners[next_around(i, corners.size)] }
  }

  List.filled_by(corners.size, i => Edge {
    from: corners[i],
    to: corners[next_around(i, corners.size)],
  })
}

// Twice the area inside an outline, which is negative if it runs counterclockwise.
pub fn double_area(corners: [Point]) -> Int {
  edges_around(corners).sum(edge => edge.side(Point { x: 0, y: 0 }))
}

// Why two edges with a point in common either cross, or else one has an end of the other.
part of geometry

import ./stacking { can_cancel, products_cancel, side_of, sign_of_product }

// The common point is on the first edge's line, so the second's ends aren't both to one side of it.
proof fn ends_straddle_line(first: Edge, second: Edge, at: Fractions) {
  require is_common_point(first, second, at)
  claim can_cancel(
    sign_of_product(side_of(second.from, first), at.parts - at.on_second),
    sign_of_product(side_of(second.to, first), at.on_second),
    0,
  )

  products_cancel(
    side_of(second.from, first),
    at.parts - at.on_second,
    side_of(second.to, first),
    at.on_second,
    0,
    0,
  )
}

spec fn overlap(a: Int, b: Int, c: Int, d: Int) -> Bool {
  min(a, b) <= max(c, d) and min(c, d) <= max(a, b)
}

proof fn ranges_overlap(a: Int, b: Int, c: Int, d: Int, at: Fractions) {
  require at.parts > 0, 0 <= at.on_first <= at.parts, 0 <= at.on_second <= at.parts
  require at.parts * a + at.on_first * (b - a) == at.parts * c + at.on_second * (d - c)
  claim overlap(a, b, c, d)
  claim if at.on_first == 0 { overlap(a, a, c, d) }
  claim if at.on_first == at.parts { overlap(b, b, c, d) }
}

// Along one line, a point that's between two others across the board is between them down it too.
proof fn line_keeps_order(edge: Edge, point: Point) {
  require side_of(point, edge) == 0
  claim if edge.from.x != edge.to.x and overlap(point.x, point.x, edge.from.x, edge.to.x) {
    edge.has(point)
  }

  claim if edge.from.y != edge.to.y and overlap(point.y, point.y, edge.from.y, edge.to.y) {
    edge.has(point)
  }
}

proof fn in_line_edges_touch(first: Edge, second: Edge) {
  require side_of(second.from, first) == 0,
    side_of(second.to, first) == 0,
    side_of(first.from, second) == 0,
    side_of(first.to, second) == 0
  require overlap(first.from.x, first.to.x, second.from.x, second.to.x),
    overlap(first.from.y, first.to.y, second.from.y, second.to.y)
  claim first.touches(second)

  // One of the four ends is within the other edge.
  line_keeps_order(first, second.from)
}

proof fn common_point_touches(first: Edge, second: Edge, at: Fractions) {
  require is_common_point(first, second, at)
  claim first.touches(second)

  swapped = Fractions { parts: at.parts, on_first: at.on_second, on_second: at.on_first }
  ends_straddle_line(first, second, at)
  ends_straddle_line(second, first, swapped)
  ranges_overlap(first.from.y, first.to.y, second.from.y, second.to.y, at)
  ranges_overlap(second.from.x, second.to.x, first.from.x, first.to.x, swapped)
  ranges_overlap(second.from.y, second.to.y, first.from.y, first.to.y, swapped)

  // Edges that lie along one line are a case of their own.
  (a, b, c, d) = (
    side_of(first.from, second),
    side_of(first.to, second),
    side_of(second.from, first),
    side_of(second.to, first),
  )
  if a == 0 and b == 0 and c == 0 and d == 0 { in_line_edges_touch(first, second) }
}

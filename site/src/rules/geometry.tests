import ./shapes { at, edge, points }

test "the inside of a clockwise outline is to the right of its edges" {
  top = edge(0, 0, 10, 0)
  expect top.side(at(5, 1)) > 0 and top.side(at(5, -1)) < 0 and top.side(at(99, 0)) == 0
  expect double_area(points([(0, 0), (10, 0), (10, 5), (0, 5)])) == 100
  expect double_area(points([(0, 5), (10, 5), (10, 0), (0, 0)])) == -100
}

type Small = Int where 0 <= it <= 3

// Edges on this grid can only meet at a fraction of their length whose denominator is at most 18.
test "edges touch when they have a point in common" (ends: [(Small, Small); 4]) {
  corners = ends.map(((x, y)) => at(x, y))
  (a, b) = (Edge { from: corners[0], to: corners[1] }, Edge { from: corners[2], to: corners[3] })
  var has_common_point = false
  for parts in 1..=18 {
    along = points_along(a, parts)
    if points_along(b, parts).any(point => along.has(point)) { has_common_point = true }
  }

  expect a.touches(b) == has_common_point
}

fn points_along(line: Edge, parts: Int) -> List<(Int, Int)> {
  List.filled_by(
    parts + 1,
    i => (line.from.x * (parts - i) + line.to.x * i, line.from.y * (parts - i) + line.to.y * i),
  )
}

// A slow, plain model of an opening. It shares no geometry with the rules, and knows nothing of
// which way an outline runs. It looks along lines in the direction of the pull, and goes by where
// each one enters and leaves a shape.
import ./geometry { Edge, Point }

// A position on the board, as how far it is across a pull and how far along it.
data Spot { across: F64, along: F64 }

fn spot(x: F64, y: F64, direction: Point) -> Spot {
  (dx, dy) = (F64(direction.x), F64(direction.y))
  Spot { across: (dy * x - dx * y) / dx.hypot(dy), along: (dx * x + dy * y) / dx.hypot(dy) }
}

fn ends(edge: Edge, direction: Point) -> (Spot, Spot) {
  (
    spot(F64(edge.from.x), F64(edge.from.y), direction),
    spot(F64(edge.to.x), F64(edge.to.y), direction),
  )
}

fn along_at(edge: Edge, direction: Point, line: F64) -> F64 {
  (from, to) = ends(edge, direction)
  from.along + (to.along - from.along) * (line - from.across) / (to.across - from.across)
}

// The edges that a line passes through, from back to front. It enters at the first, leaves at the
// second, and so on.
fn crossed(outline: [Edge], direction: Point, line: F64) -> List<Edge> {
  outline
    .filter(edge => {
      (from, to) = ends(edge, direction)
      (from.across < line) != (to.across < line)
    })
    .sorted_by(edge => along_at(edge, direction, line))
}

// A shape that has slid for `gap` comes up against this edge.
pub data Touch { gap: F64, obstacle: Edge }

// Wherever the moving shape leaves a line before the fixed one enters it. Between two corners, the
// room between them is least at one side or the other.
pub fn touches(moving: [Edge], fixed: [Edge], direction: Point) -> List<Touch> {
  var lines = (moving + fixed).map(edge => ends(edge, direction).0.across).sorted()
  lines.dedup()

  var found = List<Touch>()
  for i in 1..lines.size {
    (left, middle, right) = (lines[i - 1], (lines[i - 1] + lines[i]) / 2.0, lines[i])
    entries = crossed(fixed, direction, middle).chunks(2).map(pair => pair[0])
    for pair in crossed(moving, direction, middle).chunks(2) {
      for obstacle in entries {
        room = [left, middle, right].map(
          line => along_at(obstacle, direction, line) - along_at(pair[1], direction, line)
        )
        if room[1] > -0.000001 { found.push(Touch { gap: min(room[0], room[2]), obstacle }) }
      }
    }
  }

  found
}

// A point of the board, which stands for the pastry around it.
pub data Crumb { x: F64, y: F64 }

// The crumbs of a lattice that lie in an outline. It's spaced so that none falls on an edge.
pub fn crumbs_in(outline: [Edge]) -> List<Crumb> {
  List
    .filled_by(900, i => Crumb {
      x: F64(i % 30) * 50.1234 - 741.7,
      y: F64(i / 30) * 49.8765 - 739.3,
    })
    .filter(crumb => edges_behind(crumb, outline, Point { x: 1000, y: 0 }).size % 2 == 1)
}

// The edge of a sliding outline that gets to a crumb first, and how far it has slid by then.
pub fn first_to_reach(crumb: Crumb, outline: [Edge], direction: Point) -> (Edge, F64)? {
  edges_behind(crumb, outline, direction).last()
}

fn edges_behind(crumb: Crumb, outline: [Edge], direction: Point) -> List<(Edge, F64)> {
  at = spot(crumb.x, crumb.y, direction)
  crossed(outline, direction, at.across)
    .map(edge => (edge, at.along - along_at(edge, direction, at.across)))
    .filter(((_, distance)) => distance > 0.0)
}

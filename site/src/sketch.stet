// What pressing and dragging in the studio does to an outline. It may cross itself along the way,
// since only baking makes it a cake.
import ./layout { distance_to, nearest_corner }
import ./rules/cake { Cake, Flaw, fits, max_corners, max_radius }
import ./rules/geometry { Point, double_area, edges_around }
import ./rules/outline_text { grid }
import ./rules/vector { Vector }

// How near a press has to be to a corner or an edge.
const reach = 50.0

// What makes a stroke, and how far it may move in a tap. A mouse or a finger shakes, but the
// keyboard's pen only moves on purpose.
pub table Tool | slop: F64 {
  hand         | 30.0
  pen          | 0.0
}

// How far a hand-drawn line may stray from the edges that it becomes.
const wobble = 22.0

// A press on an edge adds a corner there, and holds that, or else does nothing until it's let go.
// Only a press in the open starts a trail.
type Hold = corner(Int) | new_corner(Int) | no_room | trail(List<Vector>)

pub type Stroke {
  corners: List<Point>,
  hold: Hold,
  start: Vector,
  tool: Tool,
  has_moved: Bool = false,
}

pub fn Stroke.begin(take corners: List<Point>, start: Vector, tool: Tool) -> Stroke {
  if nearest_corner(corners, start) is some(i)
      and (Vector.of(corners[i]) - start).length() <= reach {
    return Stroke { corners, hold: :corner(i), start, tool }
  }

  edges = edges_around(corners)
  nearest = edges.find_min_by(edge => distance_to(edge, start))
  if nearest is some(i) and distance_to(edges[i], start) <= reach {
    if corners.size >= max_corners { return Stroke { corners, hold: :no_room, start, tool } }
    corners.insert(i + 1, snap(start))
    return Stroke { corners, hold: :new_corner(i + 1), start, tool }
  }

  Stroke { corners, hold: :trail([start]), start, tool }
}

pub fn Stroke.drag_to(edit self, at: Vector) {
  if (at - @start).length() > @tool.slop { @has_moved = true }
  if not @has_moved { return }
  match edit @hold {
    :corner(i) | :new_corner(i) => @corners[i] = snap(at)
    :no_room => {}
    :trail(points) => points.push(within_reach(at))
  }
}

pub fn Stroke.lacks_room(self) -> Bool { @hold is :no_room }

// The outline so far, and the line that's being drawn by hand.
pub fn Stroke.corners(self) -> List<Point> { @corners }

pub fn Stroke.trail(self) -> List<Vector> {
  if @hold is :trail(points) { points } else { [] }
}

// The outline once the pointer is let go. A trail replaces it, unless that's only a slip of the
// hand.
pub fn Stroke.finish(self) -> List<Point> {
  var corners = copy @corners
  match @hold {
    :corner(i) => if not @has_moved { corners.remove(i) }
    :new_corner(_) | :no_room => {}
    :trail(points) if @has_moved => return traced(points) else corners
    :trail(_) => if corners.size < max_corners { corners.push(snap(@start)) }
  }

  corners
}

// Pulls a point in to where a cake may be, with room to round it to the grid.
fn within_reach(at: Vector) -> Vector {
  limit = F64(max_radius - grid)
  if at.length() > limit { at.unit() * limit } else { at }
}

fn snap(at: Vector) -> Point {
  steps = within_reach(at) / F64(grid)
  Point {
    x: steps.x.round().to_int_clamped(-100, 100) * grid,
    y: steps.y.round().to_int_clamped(-100, 100) * grid,
  }
}

// The cake that's nearest to a hand-drawn loop, if that has any size to it.
fn traced(trail: [Vector]) -> List<Point>? {
  var tolerance = wobble, kept = simplified(trail, tolerance)
  while kept.size > max_corners {
    tolerance *= 1.3
    kept = simplified(trail, tolerance)
  }

  // A loop's two ends are meant to be one corner.
  if (kept[0] - kept[kept.size - 1]).length() < 2.0 * reach { kept.pop() }
  var corners = kept.map(point => snap(point))
  corners.dedup()
  cake = try untangled(corners)
  if double_area(cake.corners()) < 2 * 150 * 150 { none } else { cake.corners() }
}

// Douglas and Peucker's method: keep the point that's furthest from the straight line, and go on
// with each side of it.
fn simplified(trail: [Vector], tolerance: F64) -> List<Vector> {
  var kept: List<Vector> = [trail[0]], from = 0, ends: List<Int> = [trail.size - 1]
  while ends.last() is some(to) {
    straying = trail[from..to].map(point => point.distance_to_edge(trail[from], trail[to]))
    if straying.find_max_by(distance => distance) is some(i) and straying[i] > tolerance {
      ends.push(from + i)
    } else {
      kept.push(trail[to])
      from = to
      ends.pop()
    }
  }

  kept
}

// Wherever the line crosses itself, this keeps the larger of the two loops.
fn untangled(take corners: List<Point>) -> Cake? {
  loop {
    return Cake(corners) catch flaw {
      :crossing(a, b) = flaw else return none
      (inner, outer) =
        (corners[a + 1..b + 1].list(), corners[..a + 1].list() + corners[b + 1..].list())
      corners = if double_area(inner).abs() > double_area(outer).abs() { inner } else { outer }
      continue
    }
  }
}

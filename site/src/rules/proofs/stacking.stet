// Edges that don't cross are stacked: one is behind the other in all the lanes that they share.
// This is the first of three steps toward the proof that no mold beats the survey, and the others
// are winding.stet and pocket.stet. None of it is ever run.
import ../geometry { Edge, Point, is_end, meet_only_at_ends }

// A direction like a section's, but with no limit on its size.
pub spec data Way { x: Int, y: Int }

// Lanes are numbered from left to right, as they are in sweep.stet.
pub spec fn lane_of(point: Point, way: Way) -> Int {
  opaque

  way.x * point.y - way.y * point.x
}

// No two points of the board share a lane, so no edge glides and there are no ties to settle.
pub spec fn is_askew(way: Way) -> Bool {
  every a: Point {
    every b: Point {
      if lane_of(a, way) == lane_of(b, way) { a == b }
    }
  }
}

pub spec fn rightward(edge: Edge, way: Way) -> Edge {
  if lane_of(edge.from, way) < lane_of(edge.to, way) { edge } else { edge.reversed() }
}

// The point's lane is strictly between those of the edge's ends.
pub spec fn is_abreast(point: Point, edge: Edge, way: Way) -> Bool {
  (at, from, to) = (lane_of(point, way), lane_of(edge.from, way), lane_of(edge.to, way))
  from < at < to or to < at < from
}

// This is `Edge.side`, which the prover then needn't multiply out.
pub spec fn side_of(point: Point, edge: Edge) -> Int {
  opaque

  edge.side(point)
}

// Positive if the point is ahead of the edge's line, and negative if it's behind.
pub spec fn lead_over(point: Point, edge: Edge, way: Way) -> Int {
  -side_of(point, rightward(edge, way))
}

// 1 if the edge goes rightward from this lane to the next, -1 if it goes leftward, and otherwise 0.
pub spec fn crossing(edge: Edge, at: Int, way: Way) -> Int {
  is_left(edge.from, at, way) - is_left(edge.to, at, way)
}

pub spec fn is_left(point: Point, at: Int, way: Way) -> Int {
  if lane_of(point, way) <= at { 1 } else { 0 }
}

// It's enough to look at any one end that's abreast of the other edge.
pub spec fn is_behind(rear: Edge, front: Edge, way: Way) -> Bool {
  opaque

  (is_abreast(rear.from, front, way) and lead_over(rear.from, front, way) < 0)
    or (is_abreast(rear.to, front, way) and lead_over(rear.to, front, way) < 0)
    or (is_abreast(front.from, rear, way) and lead_over(front.from, rear, way) > 0)
    or (is_abreast(front.to, rear, way) and lead_over(front.to, rear, way) > 0)
}

pub spec fn sign_of_product(a: Int, b: Int) -> Int {
  if a == 0 or b == 0 { 0 } else if (a > 0) == (b > 0) { 1 } else { -1 }
}

// Whether three numbers with these signs could add up to 0.
pub spec fn can_cancel(a: Int, b: Int, c: Int) -> Bool {
  (a > 0 or b > 0 or c > 0) == (a < 0 or b < 0 or c < 0)
}

// Each geometric fact here is an identity of this form, from which only the signs are needed.
pub proof fn products_cancel(a: Int, x: Int, b: Int, y: Int, c: Int, z: Int) {
  require a * x + b * y + c * z == 0
  claim can_cancel(sign_of_product(a, x), sign_of_product(b, y), sign_of_product(c, z))
}

// Which side of one edge the other's ends are on limits where this point of it can be.
pub proof fn sides_agree(edge: Edge, other: Edge, point: Point, way: Way) {
  spec at = lane_of(point, way)
  spec (to_right, to_left) = (lane_of(other.to, way) - at, at - lane_of(other.from, way))
  spec width = lane_of(edge.to, way) - lane_of(edge.from, way)

  require is_end(point, edge)

  claim can_cancel(
    sign_of_product(side_of(other.from, edge), to_right),
    sign_of_product(side_of(other.to, edge), to_left),
    sign_of_product(side_of(point, other), width),
  )

  products_cancel(
    side_of(other.from, edge),
    to_right,
    side_of(other.to, edge),
    to_left,
    side_of(point, other),
    width,
  )
}

// A point that's abreast of an edge, and on its line, is on the edge.
proof fn on_line_is_on_edge(point: Point, edge: Edge, way: Way) {
  claim if is_abreast(point, edge, way) and side_of(point, edge) == 0 { edge.has(point) }

  at = lane_of(point, way)
  (to_right, to_left) = (lane_of(edge.to, way) - at, at - lane_of(edge.from, way))
  products_cancel(
    edge.from.x - point.x,
    to_right,
    edge.to.x - point.x,
    to_left,
    side_of(point, edge),
    -way.x,
  )
}

// Every end that's abreast of the other edge tells the same story.
pub spec fn are_stacked(rear: Edge, front: Edge, way: Way) -> Bool {
  tells(rear.from, front, way, is_behind(rear, front, way))
    and tells(rear.to, front, way, is_behind(rear, front, way))
    and tells(front.from, rear, way, not is_behind(rear, front, way))
    and tells(front.to, rear, way, not is_behind(rear, front, way))
}

pub spec fn tells(end: Point, edge: Edge, way: Way, is_to_the_rear: Bool) -> Bool {
  if is_abreast(end, edge, way) {
    if is_to_the_rear { lead_over(end, edge, way) < 0 } else { lead_over(end, edge, way) > 0 }
  } else {
    true
  }
}

proof fn rightward_edges_stack(a: Edge, b: Edge, way: Way) {
  require lane_of(a.from, way) < lane_of(a.to, way), lane_of(b.from, way) < lane_of(b.to, way)
  require meet_only_at_ends(a, b)
  claim are_stacked(a, b, way)

  on_line_is_on_edge(a.from, b, way)
  on_line_is_on_edge(a.to, b, way)
  on_line_is_on_edge(b.from, a, way)
  on_line_is_on_edge(b.to, a, way)
  sides_agree(a, b, a.from, way)
  sides_agree(a, b, a.to, way)
  sides_agree(b, a, b.from, way)
  sides_agree(b, a, b.to, way)
  prove sign_of_product(side_of(a.from, b), side_of(a.to, b)) >= 0
    or sign_of_product(side_of(b.from, a), side_of(b.to, a)) >= 0
}

pub proof fn reversing_keeps_clear(a: Edge, b: Edge) {
  require meet_only_at_ends(a, b)
  claim meet_only_at_ends(a.reversed(), b) and meet_only_at_ends(b, a.reversed())
  claim meet_only_at_ends(b, a)
}

pub proof fn reversing_keeps_place(a: Edge, b: Edge, way: Way) {
  claim is_behind(a.reversed(), b, way) == is_behind(a, b, way)
  claim is_behind(a, b.reversed(), way) == is_behind(a, b, way)
}

proof fn turning_rightward(a: Edge, b: Edge, way: Way) {
  require meet_only_at_ends(a, b)
  claim meet_only_at_ends(rightward(a, way), rightward(b, way))
  claim is_behind(rightward(a, way), rightward(b, way), way) == is_behind(a, b, way)

  reversing_keeps_clear(a, b)
  reversing_keeps_clear(b, rightward(a, way))
}

pub spec fn has_width(edge: Edge, way: Way) -> Bool {
  lane_of(edge.from, way) != lane_of(edge.to, way)
}

pub proof fn edges_stack(a: Edge, b: Edge, way: Way) {
  require has_width(a, way), has_width(b, way), meet_only_at_ends(a, b)
  claim are_stacked(a, b, way)

  turning_rightward(a, b, way)
  rightward_edges_stack(rightward(a, way), rightward(b, way), way)
}

spec fn width_of(edge: Edge, way: Way) -> Int { lane_of(edge.to, way) - lane_of(edge.from, way) }

// The room between two rightward edges in lane `halves / 2`, times twice their widths.
spec fn room(rear: Edge, front: Edge, halves: Int, way: Way) -> Int {
  opaque

  side_of(rear.from, front) * (2 * lane_of(rear.to, way) - halves)
    + side_of(rear.to, front) * (halves - 2 * lane_of(rear.from, way))
}

proof fn room_at_ends(a: Edge, b: Edge, way: Way) {
  require width_of(a, way) > 0, width_of(b, way) > 0
  claim has_sign_of(room(a, b, 2 * lane_of(a.from, way), way), side_of(a.from, b))
  claim has_sign_of(room(a, b, 2 * lane_of(a.to, way), way), side_of(a.to, b))
  claim has_sign_of(room(a, b, 2 * lane_of(b.from, way), way), -side_of(b.from, a))
  claim has_sign_of(room(a, b, 2 * lane_of(b.to, way), way), -side_of(b.to, a))

  products_cancel(
    room(a, b, 2 * lane_of(a.from, way), way),
    -1,
    side_of(a.from, b),
    2 * width_of(a, way),
    0,
    0,
  )
  products_cancel(
    room(a, b, 2 * lane_of(a.to, way), way),
    -1,
    side_of(a.to, b),
    2 * width_of(a, way),
    0,
    0,
  )
  products_cancel(
    room(a, b, 2 * lane_of(b.from, way), way),
    1,
    side_of(b.from, a),
    2 * width_of(b, way),
    0,
    0,
  )
  products_cancel(
    room(a, b, 2 * lane_of(b.to, way), way),
    1,
    side_of(b.to, a),
    2 * width_of(b, way),
    0,
    0,
  )
}

spec fn has_sign_of(a: Int, b: Int) -> Bool { (a > 0) == (b > 0) and (a < 0) == (b < 0) }

proof fn room_is_a_blend(a: Edge, b: Edge, left: Int, at: Int, right: Int, way: Way) {
  require left < at < right
  claim can_cancel(room(a, b, left, way), room(a, b, right, way), -room(a, b, at, way))
}

pub proof fn ends_are_on_line(edge: Edge) {
  claim side_of(edge.from, edge) == 0 and side_of(edge.to, edge) == 0
}

proof fn behind_has_room(a: Edge, b: Edge, at: Int, way: Way) {
  require is_askew(way),
    crossing(a, at, way) == 1,
    crossing(b, at, way) == 1,
    meet_only_at_ends(a, b)
  claim is_behind(a, b, way) == (room(a, b, 2 * at + 1, way) > 0)

  rightward_edges_stack(a, b, way)
  room_at_ends(a, b, way)
  left = max(lane_of(a.from, way), lane_of(b.from, way))
  right = min(lane_of(a.to, way), lane_of(b.to, way))
  room_is_a_blend(a, b, 2 * left, 2 * at + 1, 2 * right, way)
}

proof fn rooms_add_up(a: Edge, b: Edge, c: Edge, halves: Int, way: Way) {
  require width_of(a, way) > 0, width_of(b, way) > 0, width_of(c, way) > 0
  claim can_cancel(room(a, b, halves, way), room(b, c, halves, way), -room(a, c, halves, way))

  products_cancel(
    room(a, b, halves, way),
    width_of(c, way),
    room(b, c, halves, way),
    width_of(a, way),
    room(a, c, halves, way),
    -width_of(b, way),
  )
}

// Of three edges in one lane, the one that's behind the middle one is behind the front one.
pub proof fn stacking_carries_over(rear: Edge, middle: Edge, front: Edge, at: Int, way: Way) {
  require is_askew(way)
  require crossing(rear, at, way) != 0,
    crossing(middle, at, way) != 0,
    crossing(front, at, way) != 0
  require meet_only_at_ends(rear, middle),
    meet_only_at_ends(middle, front),
    meet_only_at_ends(rear, front)
  claim if is_behind(rear, middle, way) and is_behind(middle, front, way) {
    is_behind(rear, front, way)
  }

  (a, b, c) = (rightward(rear, way), rightward(middle, way), rightward(front, way))
  turning_rightward(rear, middle, way)
  turning_rightward(middle, front, way)
  turning_rightward(rear, front, way)
  behind_has_room(a, b, at, way)
  behind_has_room(b, c, at, way)
  behind_has_room(a, c, at, way)
  rooms_add_up(a, b, c, 2 * at + 1, way)
}

// An outline that never touches itself has an inside and an outside. Look back from one of its
// edges, and add up the rightward edges less the leftward ones: the total is the same all the way
// along, once the edge's own direction is allowed for.
import ../cake { is_clockwise, turns_right_at_outermost }
import ../geometry {
  Edge, Point, is_end, is_loop, is_path, meet_only_at_ends, never_touches_itself,
}
import ./stacking {
  Way, crossing, edges_stack, has_width, is_abreast, is_askew, is_behind, is_left, lane_of,
  lead_over, products_cancel, side_of,
}

pub spec fn count_of(edge: Edge, front: Edge, at: Int, way: Way) -> Int {
  if is_behind(edge, front, way) { crossing(edge, at, way) } else { 0 }
}

// The total for the edges that are behind `front` in a lane.
pub spec fn count_behind(edges: [Edge], front: Edge, at: Int, way: Way) -> Int {
  edges.sum(edge => count_of(edge, front, at, way))
}

spec fn count_at(edge: Edge, point: Point, way: Way) -> Int {
  if lead_over(point, edge, way) > 0 { crossing(edge, lane_of(point, way), way) } else { 0 }
}

// The same total, looking back from a point.
spec fn count_behind_point(edges: [Edge], point: Point, way: Way) -> Int {
  edges.sum(edge => count_at(edge, point, way))
}

// How far one point falls short of another, in that one's direction from the middle.
pub spec fn shortfall(point: Point, outer: Point) -> Int {
  opaque

  (outer.x - point.x) * outer.x + (outer.y - point.y) * outer.y
}

pub spec fn is_beyond(outer: Point, edge: Edge) -> Bool {
  (edge.from == outer or shortfall(edge.from, outer) > 0)
    and (edge.to == outer or shortfall(edge.to, outer) > 0)
}

pub spec fn is_outermost(point: Point, edges: [Edge]) -> Bool {
  every edge in edges { is_beyond(point, edge) }
}

// Positive for the front half of the block.
spec fn forwardness(point: Point, way: Way) -> Int {
  opaque

  way.x * point.x + way.y * point.y
}

pub proof fn nearer_falls_short(point: Point, outer: Point) {
  require point.radius_squared() <= outer.radius_squared()
  claim point == outer or shortfall(point, outer) > 0
}

// An outermost point is ahead of everything in its lane, or else behind everything.
proof fn outermost_is_at_one_end(point: Point, edge: Edge, way: Way) {
  require is_beyond(point, edge), is_abreast(point, edge, way)
  claim lead_over(point, edge, way) != 0
  claim (lead_over(point, edge, way) > 0) == (forwardness(point, way) > 0)

  at = lane_of(point, way)
  (to_right, to_left) = (lane_of(edge.to, way) - at, at - lane_of(edge.from, way))
  products_cancel(
    shortfall(edge.from, point),
    to_right,
    shortfall(edge.to, point),
    to_left,
    side_of(point, edge),
    forwardness(point, way),
  )
}

// Along an edge, the total only changes where the path has a loose end behind it.
spec fn end_passed(end: Point, front: Edge, from: Int, to: Int, way: Way) -> Int {
  if lead_over(end, front, way) < 0 { is_left(end, to, way) - is_left(end, from, way) } else { 0 }
}

pub spec fn keeps_clear(edges: [Edge], other: Edge, way: Way) -> Bool {
  every edge in edges { has_width(edge, way) and meet_only_at_ends(edge, other) }
}

proof fn slide_along(path: [Edge], front: Edge, from: Int, to: Int, way: Way) {
  require is_path(path), keeps_clear(path, front, way)
  require crossing(front, from, way) != 0, crossing(front, to, way) != 0
  claim count_behind(path, front, to, way) - count_behind(path, front, from, way)
    == end_passed(path[0].from, front, from, to, way)
      - end_passed(path[path.size - 1].to, front, from, to, way)

  slide_over(path[path.size - 1], front, from, to, way)
  if path.size > 1 { slide_along(path[..path.size - 1], front, from, to, way) }
}

proof fn slide_over(edge: Edge, front: Edge, from: Int, to: Int, way: Way) {
  require has_width(edge, way), meet_only_at_ends(edge, front)
  require crossing(front, from, way) != 0, crossing(front, to, way) != 0
  claim count_of(edge, front, to, way) - count_of(edge, front, from, way)
    == end_passed(edge.from, front, from, to, way) - end_passed(edge.to, front, from, to, way)

  edges_stack(edge, front, way)
}

// The lane of an edge that's nearest to one of its ends.
pub spec fn lane_beside(end: Point, edge: Edge, way: Way) -> Int {
  at = lane_of(end, way)
  if crossing(edge, at, way) != 0 { at } else { at - 1 }
}

proof fn end_sees_the_same(edge: Edge, front: Edge, end: Point, way: Way) {
  require is_askew(way), has_width(edge, way), has_width(front, way), meet_only_at_ends(edge, front)
  require is_end(end, front), not is_end(end, edge)
  claim count_of(edge, front, lane_beside(end, front, way), way) == count_at(edge, end, way)

  edges_stack(edge, front, way)
}

proof fn own_end_sees_nothing(edge: Edge, end: Point, at: Int, way: Way) {
  require is_end(end, edge)
  claim count_at(edge, end, way) == 0 and count_of(edge, edge, at, way) == 0
}

// The edges at these two places meet at a corner, which no other edge has.
spec fn is_corner(edges: [Edge], arriving: Int, leaving: Int) -> Bool {
  0 <= arriving < edges.size
    and 0 <= leaving < edges.size
    and edges[arriving].to == edges[leaving].from
}

proof fn edges_keep_clear(edges: [Edge], index: Int, way: Way) {
  require is_askew(way), never_touches_itself(edges), 0 <= index < edges.size
  claim keeps_clear(edges, edges[index], way)
}

// Beside a corner, an edge has behind it what the corner has, and perhaps the corner's other edge.
proof fn beside_corner(edges: [Edge], own: Int, other: Int, corner: Point, count: Int, way: Way) {
  require is_askew(way), 0 <= own < edges.size, 0 <= other < edges.size, 0 <= count <= edges.size
  require keeps_clear(edges, edges[own], way)
  require every i, edge in edges { is_end(corner, edge) == (i == own or i == other) }

  spec at = lane_beside(corner, edges[own], way)
  claim count_behind(edges[..count], edges[own], at, way)
    == count_behind_point(edges[..count], corner, way)
      + if other < count { count_of(edges[other], edges[own], at, way) } else { 0 }

  if count == 0 { return }
  beside_corner(edges, own, other, corner, count - 1, way)
  last = edges[count - 1]
  if is_end(corner, last) {
    own_end_sees_nothing(last, corner, at, way)
  } else {
    end_sees_the_same(last, edges[own], corner, way)
  }
}

spec fn own_count(edge: Edge, way: Way) -> Int {
  if lane_of(edge.from, way) < lane_of(edge.to, way) { 1 } else { 0 }
}

// What a corner's other edge adds to an edge's total, and the edge itself.
spec fn local_count(own: Edge, other: Edge, corner: Point, way: Way) -> Int {
  count_of(other, own, lane_beside(corner, own, way), way) + own_count(own, way)
}

proof fn corner_keeps_count(arriving: Edge, leaving: Edge, way: Way) {
  require is_askew(way), has_width(arriving, way), has_width(leaving, way)
  require arriving.to == leaving.from,
    arriving.from != leaving.to,
    meet_only_at_ends(arriving, leaving)
  claim local_count(arriving, leaving, leaving.from, way)
    == local_count(leaving, arriving, leaving.from, way)

  edges_stack(arriving, leaving, way)
}

// A loose end in the back half of the block counts as running on backward for ever.
spec fn tail_count(end: Point, at: Int, way: Way) -> Int {
  if forwardness(end, way) > 0 { 0 } else { is_left(end, at, way) }
}

// The total just to the left of an edge, as seen by someone who walks along the path.
pub spec fn winding(path: [Edge], edge: Edge, at: Int, way: Way) -> Int {
  count_behind(path, edge, at, way)
    + own_count(edge, way)
    - tail_count(path[0].from, at, way)
    + tail_count(path[path.size - 1].to, at, way)
}

// A loop, or else a path from one outermost point to another.
pub spec fn divides_block(path: [Edge]) -> Bool {
  is_path(path)
    and never_touches_itself(path)
    and (is_loop(path)
      or (is_outermost(path[0].from, path) and is_outermost(path[path.size - 1].to, path)))
}

proof fn winding_along_edge(path: [Edge], index: Int, from: Int, to: Int, way: Way) {
  require is_askew(way), divides_block(path), 0 <= index < path.size
  require crossing(path[index], from, way) != 0, crossing(path[index], to, way) != 0
  claim winding(path, path[index], from, way) == winding(path, path[index], to, way)

  slide_along(path, path[index], from, to, way)
  if is_loop(path) { return }
  (start, end) = (path[0].from, path[path.size - 1].to)
  if is_abreast(start, path[index], way) { outermost_is_at_one_end(start, path[index], way) }
  if is_abreast(end, path[index], way) { outermost_is_at_one_end(end, path[index], way) }
}

proof fn corner_has_two_edges(path: [Edge], arriving: Int, leaving: Int) {
  require never_touches_itself(path), is_corner(path, arriving, leaving)
  claim every i, edge in path {
    is_end(path[leaving].from, edge) == (i == arriving or i == leaving)
  }

  claim arriving != leaving
    and path[arriving].from != path[leaving].to
    and meet_only_at_ends(path[arriving], path[leaving])
}

proof fn winding_round_corner(path: [Edge], index: Int, way: Way) {
  require is_askew(way), divides_block(path), 0 < index < path.size

  spec (arriving, leaving, corner) = (path[index - 1], path[index], path[index].from)
  claim winding(path, arriving, lane_beside(corner, arriving, way), way)
    == winding(path, leaving, lane_beside(corner, leaving, way), way)

  edges_keep_clear(path, index - 1, way)
  beside_corner(path, index - 1, index, corner, path.size, way)
  beside_corner(path, index, index - 1, corner, path.size, way)
  corner_keeps_count(arriving, leaving, way)
}

// The winding is the same beside any two edges, in any of their lanes.
pub proof fn winding_is_steady(path: [Edge], first: Int, from: Int, last: Int, to: Int, way: Way) {
  require is_askew(way), divides_block(path), 0 <= first <= last < path.size
  require crossing(path[first], from, way) != 0, crossing(path[last], to, way) != 0
  claim winding(path, path[first], from, way) == winding(path, path[last], to, way)

  if first == last {
    winding_along_edge(path, last, from, to, way)
    return
  }

  corner = path[last].from
  winding_is_steady(path, first, from, last - 1, lane_beside(corner, path[last - 1], way), way)
  winding_round_corner(path, last, way)
  winding_along_edge(path, last, lane_beside(corner, path[last], way), to, way)
}

proof fn crossings_cancel(path: [Edge], at: Int, way: Way) {
  require is_path(path)
  claim path.sum(edge => crossing(edge, at, way))
    == is_left(path[0].from, at, way) - is_left(path[path.size - 1].to, at, way)

  if path.size > 1 { crossings_cancel(path[..path.size - 1], at, way) }
}

// What an edge would add to the total behind a point, if the point weren't one of its own ends.
spec fn own_crossing(edge: Edge, point: Point, way: Way) -> Int {
  if is_end(point, edge) { crossing(edge, lane_of(point, way), way) } else { 0 }
}

proof fn outermost_sees_all_or_none(edges: [Edge], point: Point, way: Way) {
  require is_askew(way), is_outermost(point, edges)
  claim count_behind_point(edges, point, way)
    == if forwardness(point, way) > 0 {
      edges.sum(edge => crossing(edge, lane_of(point, way), way))
        - edges.sum(edge => own_crossing(edge, point, way))
    } else {
      0
    }

  last = edges.last() else return
  outermost_sees_all_or_none(edges[..edges.size - 1], point, way)
  if is_end(point, last) { own_end_sees_nothing(last, point, 0, way) }
  if is_abreast(point, last, way) { outermost_is_at_one_end(point, last, way) }
}

proof fn own_crossings(
  edges: [Edge],
  arriving: Int,
  leaving: Int,
  corner: Point,
  count: Int,
  way: Way,
) {
  require 0 <= arriving < edges.size,
    0 <= leaving < edges.size,
    arriving != leaving,
    0 <= count <= edges.size
  require every i, edge in edges { is_end(corner, edge) == (i == arriving or i == leaving) }
  claim edges[..count].sum(edge => own_crossing(edge, corner, way))
    == (if arriving < count { own_crossing(edges[arriving], corner, way) } else { 0 })
      + (if leaving < count { own_crossing(edges[leaving], corner, way) } else { 0 })

  if count > 0 {
    own_crossings(edges, arriving, leaving, corner, count - 1, way)
  }
}

proof fn right_turn_is_outside(arriving: Edge, leaving: Edge, way: Way) {
  spec corner = leaving.from

  require is_askew(way), has_width(arriving, way), has_width(leaving, way)
  require arriving.to == corner, arriving.from != leaving.to, meet_only_at_ends(arriving, leaving)
  require arriving.side(leaving.to) >= 0, is_beyond(corner, arriving), is_beyond(corner, leaving)

  claim local_count(leaving, arriving, corner, way)
    == if forwardness(corner, way) > 0 {
      own_crossing(arriving, corner, way) + own_crossing(leaving, corner, way)
    } else {
      0
    }

  edges_stack(arriving, leaving, way)

  // At a right turn, the corner is to the left of the shortcut that skips it.
  shortcut = Edge { from: arriving.from, to: leaving.to }
  prove side_of(corner, shortcut) <= 0  // Left is negative.
  if is_abreast(corner, shortcut, way) { outermost_is_at_one_end(corner, shortcut, way) }
}

proof fn outermost_corner_is_outside(outline: [Edge], arriving: Int, leaving: Int, way: Way) {
  require is_askew(way), is_loop(outline), never_touches_itself(outline)
  require 0 <= arriving < outline.size, 0 <= leaving < outline.size
  require turns_right_at_outermost(outline, outline[arriving], outline[leaving])

  spec corner = outline[leaving].from
  claim winding(outline, outline[leaving], lane_beside(corner, outline[leaving], way), way) == 0

  prove every i, edge in outline { is_beyond(corner, edge) } by {
    nearer_falls_short(edge.from, corner)
    nearer_falls_short(outline[if i + 1 == outline.size { 0 } else { i + 1 }].from, corner)
  }

  corner_has_two_edges(outline, arriving, leaving)
  edges_keep_clear(outline, leaving, way)
  beside_corner(outline, leaving, arriving, corner, outline.size, way)
  outermost_sees_all_or_none(outline, corner, way)
  crossings_cancel(outline, lane_of(corner, way), way)
  own_crossings(outline, arriving, leaving, corner, outline.size, way)
  right_turn_is_outside(outline[arriving], outline[leaving], way)
}

// A clockwise outline has its outside to the left of every edge.
pub proof fn left_is_outside(outline: [Edge], index: Int, at: Int, way: Way) {
  require is_askew(way), is_loop(outline), never_touches_itself(outline), is_clockwise(outline)
  require 0 <= index < outline.size, crossing(outline[index], at, way) != 0
  claim count_behind(outline, outline[index], at, way) + own_count(outline[index], way) == 0

  prove every arriving in 0..outline.size {
    every leaving in 0..outline.size {
      if turns_right_at_outermost(outline, outline[arriving], outline[leaving]) {
        winding(outline, outline[index], at, way) == 0
      }
    }
  } by {
    outermost_corner_is_outside(outline, arriving, leaving, way)
    beside = lane_beside(outline[leaving].from, outline[leaving], way)
    if leaving <= index {
      winding_is_steady(outline, leaving, beside, index, at, way)
    } else {
      winding_is_steady(outline, index, at, leaving, beside, way)
    }
  }
}

proof fn stranger_sees_the_same(edges: [Edge], front: Edge, end: Point, way: Way) {
  require is_askew(way), has_width(front, way), keeps_clear(edges, front, way), is_end(end, front)
  require every edge in edges { not is_end(end, edge) }
  claim count_behind(edges, front, lane_beside(end, front, way), way)
    == count_behind_point(edges, end, way)
  claim edges.sum(edge => own_crossing(edge, end, way)) == 0

  last = edges.last() else return
  stranger_sees_the_same(edges[..edges.size - 1], front, end, way)
  end_sees_the_same(last, front, end, way)
}

// A line that ends further out than all of a loop, and doesn't cross it, is outside it.
pub proof fn far_end_is_outside(outline: [Edge], line: Edge, way: Way) {
  require is_askew(way), is_loop(outline), has_width(line, way), keeps_clear(outline, line, way)
  require every edge in outline { is_beyond(line.to, edge) and not is_end(line.to, edge) }
  claim count_behind(outline, line, lane_beside(line.to, line, way), way) == 0

  stranger_sees_the_same(outline, line, line.to, way)
  outermost_sees_all_or_none(outline, line.to, way)
  crossings_cancel(outline, lane_of(line.to, way), way)
}

// If one edge of the cake is ahead of another, across a pocket of wood, then the section that's
// carved with the rear one has a face of its own somewhere in between. Its wood can't reach to the
// front edge without one, since its two seams and its carved surface divide the block in two.
import ../cake { is_clockwise }
import ../geometry { Edge, is_end, is_loop, is_path, meet_only_at_ends, never_touches_itself }
import ./stacking {
  Way, crossing, ends_are_on_line, has_width, is_askew, is_behind, reversing_keeps_clear,
  reversing_keeps_place, stacking_carries_over,
}
import ./winding {
  count_behind, divides_block, far_end_is_outside, is_beyond, keeps_clear, lane_beside,
  left_is_outside, winding, winding_is_steady,
}

// The seam runs out beyond these edges, without crossing any.
pub spec fn gets_past(seam: Edge, edges: [Edge]) -> Bool {
  every edge in edges {
    meet_only_at_ends(edge, seam) and is_beyond(seam.to, edge) and not is_end(seam.to, edge)
  }
}

pub spec fn stay_apart(a: Edge, b: Edge) -> Bool {
  a.from != b.from and gets_past(a, [b]) and gets_past(b, [a])
}

// In from the rim along one seam, along part of the cake, and out along another.
spec fn cut(first: Edge, arc: [Edge], last: Edge) -> [Edge] { [first.reversed()] + arc + [last] }

proof fn cut_divides_block(first: Edge, arc: [Edge], last: Edge) {
  require is_path(arc), never_touches_itself(arc)
  require first.from == arc[0].from, last.from == arc[arc.size - 1].to
  require gets_past(first, arc), gets_past(last, arc), stay_apart(first, last)
  claim divides_block(cut(first, arc, last))

  prove every i, edge in arc {
    geometry.are_apart(edge, first.reversed())
      and geometry.are_apart(first.reversed(), edge)
      and geometry.are_apart(edge, last)
      and geometry.are_apart(last, edge)
  } by {
    reversing_keeps_clear(edge, first)
    reversing_keeps_clear(first, edge)
    reversing_keeps_clear(edge, last)
    prove edge.to != first.from by {
      if i + 1 < arc.size { prove geometry.are_apart(arc[0], arc[i + 1]) }
    }

    prove edge.from != last.from by {
      if i > 0 { prove geometry.are_apart(arc[i - 1], arc[arc.size - 1]) }
    }
  }

  reversing_keeps_clear(first, last)
  prove geometry.are_apart(first.reversed(), last) and geometry.are_apart(last, first.reversed())
  prove never_touches_itself(cut(first, arc, last))
  prove is_path(cut(first, arc, last))
}

// The two cuts have the seams going opposite ways, so between them they count just the cake.
proof fn cuts_make_outline(
  first: Edge,
  carved: [Edge],
  last: Edge,
  rest: [Edge],
  front: Edge,
  at: Int,
  way: Way,
) {
  claim count_behind(cut(first, carved, last), front, at, way)
      + count_behind(cut(last, rest, first), front, at, way)
    == count_behind(carved + rest, front, at, way)

  reversing_keeps_place(first, front, way)
  reversing_keeps_place(last, front, way)
}

proof fn reversing_keeps_count(edges: [Edge], front: Edge, at: Int, way: Way) {
  claim count_behind(edges, front.reversed(), at, way) == count_behind(edges, front, at, way)
}

// The outline is `carved + rest`, and the seams run from the two corners where those meet.
pub spec fn is_sawn(first: Edge, carved: [Edge], last: Edge, rest: [Edge]) -> Bool {
  outline = carved + rest
  carved.size > 0
    and rest.size > 0
    and is_loop(outline)
    and never_touches_itself(outline)
    and is_clockwise(outline)
    and first.from == carved[0].from
    and last.from == rest[0].from
    and gets_past(first, outline)
    and gets_past(last, outline)
    and stay_apart(first, last)
}

proof fn both_cuts_divide_block(first: Edge, carved: [Edge], last: Edge, rest: [Edge]) {
  require is_sawn(first, carved, last, rest)
  claim divides_block(cut(first, carved, last)) and divides_block(cut(last, rest, first))

  outline = carved + rest
  prove every i, edge in carved { edge == outline[i] }
  prove every i, edge in rest { edge == outline[carved.size + i] }
  cut_divides_block(first, carved, last)
  cut_divides_block(last, rest, first)
}

// The section's cut counts the same behind the front edge as it does behind its own carved edge.
proof fn counts_match(
  first: Edge,
  carved: [Edge],
  last: Edge,
  rest: [Edge],
  rear: Int,
  front: Int,
  at: Int,
  way: Way,
) {
  require is_askew(way),
    is_sawn(first, carved, last, rest),
    0 <= rear < carved.size,
    0 <= front < rest.size
  require crossing(carved[rear], at, way) == 1, crossing(rest[front], at, way) == -1

  spec near = cut(first, carved, last)
  claim count_behind(near, rest[front], at, way) == count_behind(near, carved[rear], at, way)

  (outline, far) = (carved + rest, cut(last, rest, first))
  both_cuts_divide_block(first, carved, last, rest)

  // Both cuts run along the last seam, which is outside the cake.
  prove has_width(last, way)
  beside_peg = lane_beside(last.to, last, way)
  far_end_is_outside(outline, last, way)
  cuts_make_outline(first, carved, last, rest, last, beside_peg, way)
  reversing_keeps_count(far, last, beside_peg, way)

  // So their windings there add up to 1, for the one that runs along it rightward.
  prove winding(near, last, beside_peg, way) + winding(far, last.reversed(), beside_peg, way) == 1

  // From there, each keeps its winding as far as the pocket.
  winding_is_steady(near, rear + 1, at, carved.size + 1, beside_peg, way)
  winding_is_steady(far, 0, beside_peg, front + 1, at, way)
  left_is_outside(outline, carved.size + front, at, way)
  cuts_make_outline(first, carved, last, rest, rest[front], at, way)
}

// A leftward edge in the lane, which is behind the front edge but not behind the rear one.
pub spec fn lies_between(edge: Edge, rear: Edge, front: Edge, at: Int, way: Way) -> Bool {
  crossing(edge, at, way) == -1 and is_behind(edge, front, way) and not is_behind(edge, rear, way)
}

// With no such edge to cancel it, the rear edge would add one to the count behind the front one.
proof fn count_would_rise(edges: [Edge], rear: Edge, front: Edge, at: Int, way: Way) {
  require is_askew(way),
    keeps_clear(edges, rear, way),
    keeps_clear(edges, front, way),
    meet_only_at_ends(rear, front)
  require crossing(rear, at, way) == 1, crossing(front, at, way) == -1, is_behind(rear, front, way)
  require every edge in edges { not lies_between(edge, rear, front, at, way) }
  claim count_behind(edges, front, at, way)
    >= count_behind(edges, rear, at, way) + if edges.has(rear) { 1 } else { 0 }

  last = edges.last() else return
  count_would_rise(edges[..edges.size - 1], rear, front, at, way)
  if crossing(last, at, way) != 0 { stacking_carries_over(last, rear, front, at, way) }
}

// The edge that's found is one of the section's faces, reversed.
pub proof fn pocket_has_a_face(
  first: Edge,
  carved: [Edge],
  last: Edge,
  rest: [Edge],
  rear: Int,
  front: Int,
  at: Int,
  way: Way,
) {
  require is_askew(way),
    is_sawn(first, carved, last, rest),
    0 <= rear < carved.size,
    0 <= front < rest.size
  require crossing(carved[rear], at, way) == 1, crossing(rest[front], at, way) == -1
  require is_behind(carved[rear], rest[front], way)
  claim any edge in [first.reversed()] + carved + [last] {
    lies_between(edge, carved[rear], rest[front], at, way)
      and meet_only_at_ends(edge, carved[rear])
      and meet_only_at_ends(edge, rest[front])
      and edge != carved[rear].reversed()
  }

  (outline, near) = (carved + rest, cut(first, carved, last))
  prove outline[rear] == carved[rear] and outline[carved.size + front] == rest[front]
  cut_keeps_clear(first, carved, last, rest, rear, way)
  cut_keeps_clear(first, carved, last, rest, carved.size + front, way)
  counts_match(first, carved, last, rest, rear, front, at, way)
  prove near[rear + 1] == carved[rear]
  if every edge in near { not lies_between(edge, carved[rear], rest[front], at, way) } {
    count_would_rise(near, carved[rear], rest[front], at, way)
  }
}

proof fn cut_keeps_clear(
  first: Edge,
  carved: [Edge],
  last: Edge,
  rest: [Edge],
  index: Int,
  way: Way,
) {
  spec outline = carved + rest

  require is_askew(way), is_sawn(first, carved, last, rest), 0 <= index < outline.size

  claim keeps_clear(cut(first, carved, last), outline[index], way)
  claim not cut(first, carved, last).has(outline[index].reversed())

  prove outline[carved.size] == rest[0]
  ends_are_on_line(outline[index])
  reversing_keeps_clear(first, outline[index])
  reversing_keeps_clear(outline[index], last)
}

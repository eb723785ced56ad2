// Why `strikes` only has to look at the two sides of the lanes that the edges share: the gap
// between two straight edges changes evenly from one lane to the next.
part of sweep

// The gap between the edges in lane `at / parts`, times some positive number.
spec fn gap(face: Edge, obstacle: Edge, direction: Point, at: Int, parts: Int) -> Int {
  obstacle.reversed().side(face.from) * (parts * lane(face.to, direction) - at)
    + obstacle.reversed().side(face.to) * (at - parts * lane(face.from, direction))
}

spec fn leftmost(face: Edge, obstacle: Edge, direction: Point) -> Int {
  max(lane(face.from, direction), lane(obstacle.to, direction))
}

spec fn rightmost(face: Edge, obstacle: Edge, direction: Point) -> Int {
  min(lane(face.to, direction), lane(obstacle.from, direction))
}

spec fn width(edge: Edge, direction: Point) -> Int {
  lane(edge.to, direction) - lane(edge.from, direction)
}

spec fn is_ahead_between(left_gap: Int, right_gap: Int) -> Bool {
  left_gap > 0 or right_gap > 0 or (left_gap == 0 and right_gap == 0)
}

spec fn is_ahead(face: Edge, obstacle: Edge, direction: Point) -> Bool {
  (left, right) = (leftmost(face, obstacle, direction), rightmost(face, obstacle, direction))
  left < right
    and is_ahead_between(
      gap(face, obstacle, direction, left, 1),
      gap(face, obstacle, direction, right, 1),
    )
}

proof fn keeps_sign(number: Int, factor: Int, product: Int) {
  require factor > 0, product == number * factor
  claim (product > 0) == (number > 0) and (product == 0) == (number == 0)
}

proof fn keeps_order(part: Int, whole: Int, factor: Int) {
  require factor > 0
  claim (part * factor > 0) == (part > 0) and (part * factor == 0) == (part == 0)
  claim (part * factor < whole * factor) == (part < whole)
    and (part * factor == whole * factor) == (part == whole)
}

proof fn gaps_decide(face: Edge, obstacle: Edge, direction: Point) {
  spec target = obstacle.reversed()
  spec left_gap = if lane(target.from, direction) <= lane(face.from, direction) {
    target.side(face.from)
  } else {
    -face.side(target.from)
  }

  spec right_gap = if lane(face.to, direction) <= lane(target.to, direction) {
    target.side(face.to)
  } else {
    -face.side(target.to)
  }

  claim runs_into(face, obstacle, direction)
    == (leads(face, direction)
      and leads(target, direction)
      and leftmost(face, obstacle, direction) < rightmost(face, obstacle, direction)
      and is_ahead_between(left_gap, right_gap))

  if not (leads(face, direction) and leads(target, direction)) { return }
  keeps_sign(
    target.side(face.from),
    width(face, direction),
    gap(face, obstacle, direction, lane(face.from, direction), 1),
  )
  keeps_sign(
    target.side(face.to),
    width(face, direction),
    gap(face, obstacle, direction, lane(face.to, direction), 1),
  )
  keeps_sign(
    -face.side(target.from),
    width(target, direction),
    gap(face, obstacle, direction, lane(target.from, direction), 1),
  )
  keeps_sign(
    -face.side(target.to),
    width(target, direction),
    gap(face, obstacle, direction, lane(target.to, direction), 1),
  )
  if is_ahead(face, obstacle, direction) {
    finds_meeting(face, obstacle, direction)
  } else {
    prove every at: Meeting { not meets(face, obstacle, direction, at) } by {
      meeting_is_ahead(face, obstacle, direction, at)
    }
  }
}

proof fn lies_between(from: Int, to: Int, along: Int, parts: Int, at: Int) {
  require from < to, 0 < along < parts, at == parts * from + along * (to - from)
  claim parts * from < at < parts * to
}

proof fn meeting_is_ahead(face: Edge, obstacle: Edge, direction: Point, at: Meeting) {
  require leads(face, direction), leads(obstacle.reversed(), direction)
  claim if meets(face, obstacle, direction, at) { is_ahead(face, obstacle, direction) }

  if not meets(face, obstacle, direction, at) { return }
  (left, right) = (leftmost(face, obstacle, direction), rightmost(face, obstacle, direction))
  shared = at.parts * lane(face.from, direction) + at.on_face * width(face, direction)
  meeting_is_between(face, obstacle, direction, at, shared)
  keeps_sign(
    at.travel,
    width(obstacle.reversed(), direction),
    at.travel * width(obstacle.reversed(), direction),
  )
  keeps_sign(
    at.travel * width(obstacle.reversed(), direction),
    width(face, direction),
    gap(face, obstacle, direction, shared, at.parts),
  )

  // So the gaps at the two sides can't both fall short.
  gap_is_a_blend(face, obstacle, direction, left, right, shared, at.parts)
}

proof fn finds_meeting(face: Edge, obstacle: Edge, direction: Point) {
  require leads(face, direction),
    leads(obstacle.reversed(), direction),
    is_ahead(face, obstacle, direction)
  claim any at: Meeting { meets(face, obstacle, direction, at) }

  (left, right) = (leftmost(face, obstacle, direction), rightmost(face, obstacle, direction))
  left_gap = gap(face, obstacle, direction, left, 1)
  right_gap = gap(face, obstacle, direction, right, 1)

  // These weights pick a lane in between, where the gap isn't negative.
  (left_weight, right_weight) = (max(right_gap.abs(), 1), max(left_gap.abs(), 1))
  shared = left_weight * left + right_weight * right
  parts = left_weight + right_weight
  prove left_weight * left_gap + right_weight * right_gap >= 0
  prove gap(face, obstacle, direction, shared, parts)
    == left_weight * left_gap + right_weight * right_gap
  prove parts * left < shared < parts * right
  meets_in_lane(face, obstacle, direction, shared, parts)
}

proof fn meets_in_lane(face: Edge, obstacle: Edge, direction: Point, shared: Int, parts: Int) {
  require leads(face, direction), leads(obstacle.reversed(), direction), parts > 0
  require parts * lane(face.from, direction) < shared < parts * lane(face.to, direction)
  require parts * lane(obstacle.to, direction) < shared < parts * lane(obstacle.from, direction)
  require gap(face, obstacle, direction, shared, parts) >= 0
  claim any at: Meeting { meets(face, obstacle, direction, at) }

  (face_width, target_width) = (width(face, direction), width(obstacle.reversed(), direction))
  at = Meeting {
    parts: parts * face_width * target_width,
    on_face: (shared - parts * lane(face.from, direction)) * target_width,
    on_obstacle: (shared - parts * lane(obstacle.to, direction)) * face_width,
    travel: gap(face, obstacle, direction, shared, parts),
  }

  keeps_order(shared - parts * lane(face.from, direction), parts * face_width, target_width)
  keeps_order(shared - parts * lane(obstacle.to, direction), parts * target_width, face_width)

  // This is the meeting that the claim promises.
  prove meets(face, obstacle, direction, at)
}

// The distance between the edges in this lane.
spec fn is_distance_in(
  face: Edge,
  obstacle: Edge,
  direction: Point,
  at: Int,
  distance: Distance,
) -> Bool {
  opaque

  gap(face, obstacle, direction, at, 1) * distance.parts
    == distance.travel * (width(face, direction) * width(obstacle.reversed(), direction))
}

proof fn distances_at_ends(face: Edge, obstacle: Edge, direction: Point, distance: Distance) {
  spec target = obstacle.reversed()
  claim if distance.parts == width(target, direction)
      and distance.travel == target.side(face.from) {
    is_distance_in(face, obstacle, direction, lane(face.from, direction), distance)
  }

  claim if distance.parts == width(target, direction) and distance.travel == target.side(face.to) {
    is_distance_in(face, obstacle, direction, lane(face.to, direction), distance)
  }

  claim if distance.parts == width(face, direction) and distance.travel == -face.side(target.from) {
    is_distance_in(face, obstacle, direction, lane(target.from, direction), distance)
  }

  claim if distance.parts == width(face, direction) and distance.travel == -face.side(target.to) {
    is_distance_in(face, obstacle, direction, lane(target.to, direction), distance)
  }
}

proof fn nearer_side_is_first(
  face: Edge,
  obstacle: Edge,
  direction: Point,
  left: Distance,
  right: Distance,
  nearer: Distance,
) {
  require leads(face, direction), leads(obstacle.reversed(), direction)
  require leftmost(face, obstacle, direction) < rightmost(face, obstacle, direction)
  require is_distance_in(face, obstacle, direction, leftmost(face, obstacle, direction), left)
  require is_distance_in(face, obstacle, direction, rightmost(face, obstacle, direction), right)
  require nearer == if left.is_at_most(right) { left } else { right }
  claim touches_after(face, obstacle, direction, nearer)
  claim is_clear_for(face, obstacle, direction, nearer)

  (left_lane, right_lane) =
    (leftmost(face, obstacle, direction), rightmost(face, obstacle, direction))

  // The edges touch at whichever side is nearer.
  touches_in_lane(face, obstacle, direction, left_lane, left)
  touches_in_lane(face, obstacle, direction, right_lane, right)  // As for the left.

  widths = width(face, direction) * width(obstacle.reversed(), direction)
  keeps_sign(width(face, direction), width(obstacle.reversed(), direction), widths)
  fractions_in_order(
    nearer.travel,
    nearer.parts,
    left.travel,
    left.parts,
    gap(face, obstacle, direction, left_lane, 1),
    widths,
  )
  prove every at: Meeting {
    if meets(face, obstacle, direction, at) { nearer.travel * at.parts <= at.travel * nearer.parts }
  } by {
    meeting_is_no_nearer(face, obstacle, direction, at, nearer)
  }
}

proof fn touches_in_lane(
  face: Edge,
  obstacle: Edge,
  direction: Point,
  shared: Int,
  distance: Distance,
) {
  require leads(face, direction), leads(obstacle.reversed(), direction)
  require leftmost(face, obstacle, direction) <= shared <= rightmost(face, obstacle, direction)
  require is_distance_in(face, obstacle, direction, shared, distance)
  claim touches_after(face, obstacle, direction, distance)

  (face_width, target_width) = (width(face, direction), width(obstacle.reversed(), direction))
  at = Meeting {
    parts: face_width * target_width,
    on_face: (shared - lane(face.from, direction)) * target_width,
    on_obstacle: (shared - lane(obstacle.to, direction)) * face_width,
    travel: gap(face, obstacle, direction, shared, 1),
  }

  keeps_order(shared - lane(face.from, direction), face_width, target_width)
  prove coincide(face, obstacle, direction, at)
}

proof fn meeting_is_no_nearer(
  face: Edge,
  obstacle: Edge,
  direction: Point,
  at: Meeting,
  distance: Distance,
) {
  spec widths = width(face, direction) * width(obstacle.reversed(), direction)
  spec left_gap = gap(face, obstacle, direction, leftmost(face, obstacle, direction), 1)
  spec right_gap = gap(face, obstacle, direction, rightmost(face, obstacle, direction), 1)

  require leads(face, direction),
    leads(obstacle.reversed(), direction),
    meets(face, obstacle, direction, at)
  require distance.travel * widths <= left_gap * distance.parts
  require distance.travel * widths <= right_gap * distance.parts

  claim distance.travel * at.parts <= at.travel * distance.parts

  (left, right) = (leftmost(face, obstacle, direction), rightmost(face, obstacle, direction))
  shared = at.parts * lane(face.from, direction) + at.on_face * width(face, direction)
  meeting_is_between(face, obstacle, direction, at, shared)
  gap_is_a_blend(face, obstacle, direction, left, right, shared, at.parts)
  keeps_sign(width(face, direction), width(obstacle.reversed(), direction), widths)
  blend_is_no_less(
    at.parts * right - shared,
    shared - at.parts * left,
    left_gap,
    right_gap,
    right - left,
    widths,
    at.travel,
    at.parts,
    distance.travel,
    distance.parts,
  )
}

proof fn meeting_is_between(
  face: Edge,
  obstacle: Edge,
  direction: Point,
  at: Meeting,
  shared: Int,
) {
  require leads(face, direction),
    leads(obstacle.reversed(), direction),
    meets(face, obstacle, direction, at)
  require shared == at.parts * lane(face.from, direction) + at.on_face * width(face, direction)

  // The meeting is in a lane that both edges cover.
  claim at.parts * leftmost(face, obstacle, direction)
    < shared
    < at.parts * rightmost(face, obstacle, direction)

  // The gap in that lane is how far the face has slid.
  claim gap(face, obstacle, direction, shared, at.parts)
    == width(face, direction) * (at.travel * width(obstacle.reversed(), direction))

  target = obstacle.reversed()
  lies_between(lane(face.from, direction), lane(face.to, direction), at.on_face, at.parts, shared)
  lies_between(
    lane(target.from, direction),
    lane(target.to, direction),
    at.on_obstacle,
    at.parts,
    shared,
  )
}

// The gap in any lane is a blend of the gaps in two others.
proof fn gap_is_a_blend(
  face: Edge,
  obstacle: Edge,
  direction: Point,
  left: Int,
  right: Int,
  shared: Int,
  parts: Int,
) {
  claim (parts * right - shared) * gap(face, obstacle, direction, left, 1)
      + (shared - parts * left) * gap(face, obstacle, direction, right, 1)
    == (right - left) * gap(face, obstacle, direction, shared, parts)
}

// A blend of two fractions is at least `least / over`, if they both are.
proof fn blend_is_no_less(
  left_weight: Int,
  right_weight: Int,
  left: Int,
  right: Int,
  span: Int,
  scale: Int,
  blend: Int,
  parts: Int,
  least: Int,
  over: Int,
) {
  require left_weight > 0,
    right_weight > 0,
    scale > 0,
    parts > 0,
    left_weight + right_weight == parts * span
  require left_weight * left + right_weight * right == span * (blend * scale)
  require least * scale <= left * over, least * scale <= right * over
  claim least * parts <= blend * over

  prove (span * scale) * (blend * over - least * parts)
    == left_weight * (left * over - least * scale) + right_weight * (right * over - least * scale)
}

// If a/b is at most c/d, and that's at most e/f, then a/b is at most e/f.
proof fn fractions_in_order(a: Int, b: Int, c: Int, d: Int, e: Int, f: Int) {
  require b > 0, d > 0, f > 0
  claim if a * d <= c * b and c * f <= e * d { a * f <= e * b }
}

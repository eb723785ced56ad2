// Why `strikes` only has to look at the two sides of the lanes that the edges share: the gap
// between two straight edges changes evenly from one lane to the next.
part of sweep

// The gap between the edges in lane `at / parts`, times some positive number.
spec fn gap(face: Edge, obstacle: Edge, pull: Point, at: Int, parts: Int) -> Int {
  obstacle.reversed().side(face.from) * (parts * lane(face.to, pull) - at)
    + obstacle.reversed().side(face.to) * (at - parts * lane(face.from, pull))
}

spec fn leftmost(face: Edge, obstacle: Edge, pull: Point) -> Int {
  max(lane(face.from, pull), lane(obstacle.to, pull))
}

spec fn rightmost(face: Edge, obstacle: Edge, pull: Point) -> Int {
  min(lane(face.to, pull), lane(obstacle.from, pull))
}

spec fn width(edge: Edge, pull: Point) -> Int { lane(edge.to, pull) - lane(edge.from, pull) }

spec fn is_ahead_between(left_gap: Int, right_gap: Int) -> Bool {
  left_gap > 0 or right_gap > 0 or (left_gap == 0 and right_gap == 0)
}

spec fn is_ahead(face: Edge, obstacle: Edge, pull: Point) -> Bool {
  (left, right) = (leftmost(face, obstacle, pull), rightmost(face, obstacle, pull))
  left < right
    and is_ahead_between(gap(face, obstacle, pull, left, 1), gap(face, obstacle, pull, right, 1))
}

proof fn keeps_sign(number: Int, factor: Int, product: Int) {
  require factor > 0, product == number * factor
  claim (product > 0) == (number > 0) and (product == 0) == (number == 0)
}

proof fn gaps_decide(face: Edge, obstacle: Edge, pull: Point) {
  spec target = obstacle.reversed()
  spec left_gap = if lane(target.from, pull) <= lane(face.from, pull) {
    target.side(face.from)
  } else {
    -face.side(target.from)
  }

  spec right_gap = if lane(face.to, pull) <= lane(target.to, pull) {
    target.side(face.to)
  } else {
    -face.side(target.to)
  }

  claim runs_into(face, obstacle, pull)
    == (leads(face, pull)
      and leads(target, pull)
      and leftmost(face, obstacle, pull) < rightmost(face, obstacle, pull)
      and is_ahead_between(left_gap, right_gap))

  if not (leads(face, pull) and leads(target, pull)) { return }
  keeps_sign(
    target.side(face.from),
    width(face, pull),
    gap(face, obstacle, pull, lane(face.from, pull), 1),
  )
  keeps_sign(
    target.side(face.to),
    width(face, pull),
    gap(face, obstacle, pull, lane(face.to, pull), 1),
  )
  keeps_sign(
    -face.side(target.from),
    width(target, pull),
    gap(face, obstacle, pull, lane(target.from, pull), 1),
  )
  keeps_sign(
    -face.side(target.to),
    width(target, pull),
    gap(face, obstacle, pull, lane(target.to, pull), 1),
  )
  if is_ahead(face, obstacle, pull) {
    finds_meeting(face, obstacle, pull)
  } else {
    prove every at: Meeting { not meets(face, obstacle, pull, at) } by {
      meeting_is_ahead(face, obstacle, pull, at)
    }
  }
}

proof fn lies_between(from: Int, to: Int, along: Int, parts: Int, at: Int) {
  require from < to, 0 < along < parts, at == parts * from + along * (to - from)
  claim parts * from < at < parts * to
}

proof fn meeting_is_ahead(face: Edge, obstacle: Edge, pull: Point, at: Meeting) {
  require leads(face, pull), leads(obstacle.reversed(), pull)
  claim if meets(face, obstacle, pull, at) { is_ahead(face, obstacle, pull) }

  if not meets(face, obstacle, pull, at) { return }
  target = obstacle.reversed()
  (left, right) = (leftmost(face, obstacle, pull), rightmost(face, obstacle, pull))
  shared = at.parts * lane(face.from, pull) + at.on_face * width(face, pull)

  // The meeting is in a lane that both edges cover.
  lies_between(lane(face.from, pull), lane(face.to, pull), at.on_face, at.parts, shared)
  lies_between(lane(target.from, pull), lane(target.to, pull), at.on_obstacle, at.parts, shared)
  prove at.parts * left < shared < at.parts * right

  // The gap in that lane is how far the face has slid.
  prove gap(face, obstacle, pull, shared, at.parts)
    == width(face, pull) * (at.travel * width(target, pull))
  prove gap(face, obstacle, pull, shared, at.parts) >= 0
  left_gap = gap(face, obstacle, pull, left, 1)
  right_gap = gap(face, obstacle, pull, right, 1)

  // It's also a blend of the gaps at the two sides, so those can't both fall short.
  prove (at.parts * right - shared) * left_gap + (shared - at.parts * left) * right_gap
    == (right - left) * gap(face, obstacle, pull, shared, at.parts)
}

proof fn finds_meeting(face: Edge, obstacle: Edge, pull: Point) {
  require leads(face, pull), leads(obstacle.reversed(), pull), is_ahead(face, obstacle, pull)
  claim any at: Meeting { meets(face, obstacle, pull, at) }

  (left, right) = (leftmost(face, obstacle, pull), rightmost(face, obstacle, pull))
  left_gap = gap(face, obstacle, pull, left, 1)
  right_gap = gap(face, obstacle, pull, right, 1)

  // These weights pick a lane in between, where the gap isn't negative.
  (left_weight, right_weight) = (max(right_gap.abs(), 1), max(left_gap.abs(), 1))
  shared = left_weight * left + right_weight * right
  parts = left_weight + right_weight
  prove left_weight * left_gap + right_weight * right_gap >= 0
  prove gap(face, obstacle, pull, shared, parts)
    == left_weight * left_gap + right_weight * right_gap
  prove parts * left < shared < parts * right
  meets_in_lane(face, obstacle, pull, shared, parts)
}

proof fn meets_in_lane(face: Edge, obstacle: Edge, pull: Point, shared: Int, parts: Int) {
  require leads(face, pull), leads(obstacle.reversed(), pull), parts > 0
  require parts * lane(face.from, pull) < shared < parts * lane(face.to, pull)
  require parts * lane(obstacle.to, pull) < shared < parts * lane(obstacle.from, pull)
  require gap(face, obstacle, pull, shared, parts) >= 0
  claim any at: Meeting { meets(face, obstacle, pull, at) }

  (face_width, target_width) = (width(face, pull), width(obstacle.reversed(), pull))
  at = Meeting {
    parts: parts * face_width * target_width,
    on_face: (shared - parts * lane(face.from, pull)) * target_width,
    on_obstacle: (shared - parts * lane(obstacle.to, pull)) * face_width,
    travel: gap(face, obstacle, pull, shared, parts),
  }

  prove 0 < at.on_face < at.parts
  prove 0 < at.on_obstacle < at.parts

  // This is the meeting that the claim promises.
  prove meets(face, obstacle, pull, at)
}

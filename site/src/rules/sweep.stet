// Whether one edge, sliding in a straight line for ever, runs into another. Every tear and every
// jam comes down to this.
import ./geometry { Edge, Point }

part proofs/sweep

// Think of the board as lanes that run the way of the pull. This numbers them from left to right,
// and a sliding point never leaves its own.
pub fn lane(point: Point, direction: Point) -> Int { direction.x * point.y - direction.y * point.x }

// Whether the edge is on the front of its shape, and so pushes on whatever lies ahead. An edge that
// runs exactly along the pull only glides.
pub fn leads(edge: Edge, direction: Point) -> Bool {
  lane(edge.from, direction) < lane(edge.to, direction)
}

// A point of the face, a point of the obstacle, and how far the face has slid. All three are
// fractions over `parts`, which has no limit.
pub spec data Meeting { parts: Int, on_face: Int, on_obstacle: Int, travel: Int }

// Whether the two points are then in the same place.
pub spec fn coincide(face: Edge, obstacle: Edge, direction: Point, at: Meeting) -> Bool {
  at.parts * face.from.x + at.on_face * (face.to.x - face.from.x) + at.travel * direction.x
      == at.parts * obstacle.to.x + at.on_obstacle * (obstacle.from.x - obstacle.to.x)
    and at.parts * face.from.y + at.on_face * (face.to.y - face.from.y) + at.travel * direction.y
      == at.parts * obstacle.to.y + at.on_obstacle * (obstacle.from.y - obstacle.to.y)
}

// Neither point may be an end of its edge, since brushing past a corner does no harm.
pub spec fn meets(face: Edge, obstacle: Edge, direction: Point, at: Meeting) -> Bool {
  0 < at.on_face < at.parts
    and 0 < at.on_obstacle < at.parts
    and at.travel >= 0
    and coincide(face, obstacle, direction, at)
}

// The front of one shape comes up against the back of another, anywhere along its path.
pub spec fn runs_into(face: Edge, obstacle: Edge, direction: Point) -> Bool {
  opaque

  claim if face == obstacle.reversed() { result == leads(face, direction) } by {
    prove if face == obstacle.reversed() {
      meets(face, obstacle, direction, Meeting { parts: 2, on_face: 1, on_obstacle: 1, travel: 0 })
    }
  }

  leads(face, direction)
    and leads(obstacle.reversed(), direction)
    and any at: Meeting { meets(face, obstacle, direction, at) }
}

pub fn strikes(face: Edge, obstacle: Edge, direction: Point) -> Bool {
  claim result == runs_into(face, obstacle, direction)

  proof gaps_decide(face, obstacle, direction)

  if not leads(face, direction) { return false }
  target = obstacle.reversed()
  if not leads(target, direction) { return false }

  (face_left, face_right) = (lane(face.from, direction), lane(face.to, direction))
  (target_left, target_right) = (lane(target.from, direction), lane(target.to, direction))
  if face_right <= target_left or target_right <= face_left { return false }

  // They share some lanes. These are positive if the target is ahead, at each side of those lanes.
  left_gap = if target_left <= face_left { target.side(face.from) } else { -face.side(target.from) }
  right_gap = if face_right <= target_right { target.side(face.to) } else { -face.side(target.to) }
  left_gap > 0 or right_gap > 0 or (left_gap == 0 and right_gap == 0)
}

// A face that doesn't lead strikes nothing, so the obstacles needn't be tried.
pub fn strikes_any(face: Edge, obstacles: [Edge], direction: Point) -> Bool {
  claim result == any obstacle in obstacles { runs_into(face, obstacle, direction) }

  leads(face, direction) and obstacles.any(obstacle => strikes(face, obstacle, direction))
}

// A slide of `travel / parts` times the direction. No two points of the board are far enough apart
// to need more.
pub data Distance {
  travel: Int where -8_000_000 <= it <= 8_000_000,
  parts: Int where 0 < it <= 4_000_000,
}

pub fn Distance.is_at_most(self, other: Distance) -> Bool {
  @travel * other.parts <= other.travel * @parts
}

// The distance in the board's units, for drawing.
pub fn Distance.length(self, direction: Point) -> F64 {
  F64(@travel) * F64(direction.x).hypot(F64(direction.y)) / F64(@parts)
}

// Once the face has slid this far, it has a point in common with the obstacle.
pub spec fn touches_after(
  face: Edge,
  obstacle: Edge,
  direction: Point,
  distance: Distance,
) -> Bool {
  opaque

  any at: Meeting {
    0 <= at.on_face <= at.parts
      and 0 <= at.on_obstacle <= at.parts
      and at.parts > 0
      and at.travel * distance.parts == distance.travel * at.parts
      and coincide(face, obstacle, direction, at)
  }
}

// The face can slide this far before it meets the obstacle.
pub spec fn is_clear_for(face: Edge, obstacle: Edge, direction: Point, distance: Distance) -> Bool {
  opaque

  every at: Meeting {
    if meets(face, obstacle, direction, at) {
      distance.travel * at.parts <= at.travel * distance.parts
    }
  }
}

// How far a face slides before it comes up against an obstacle that it strikes. That's at one side
// or the other of the lanes that they share.
pub fn first_contact(face: Edge, obstacle: Edge, direction: Point) -> Distance {
  require strikes(face, obstacle, direction)
  claim touches_after(face, obstacle, direction, result)
  claim is_clear_for(face, obstacle, direction, result)

  target = obstacle.reversed()
  (face_left, face_right) = (lane(face.from, direction), lane(face.to, direction))
  (target_left, target_right) = (lane(target.from, direction), lane(target.to, direction))
  left = if target_left <= face_left {
    Distance { travel: target.side(face.from), parts: target_right - target_left }
  } else {
    Distance { travel: -face.side(target.from), parts: face_right - face_left }
  }

  right = if face_right <= target_right {
    Distance { travel: target.side(face.to), parts: target_right - target_left }
  } else {
    Distance { travel: -face.side(target.to), parts: face_right - face_left }
  }

  proof distances_at_ends(face, obstacle, direction, left)
  proof distances_at_ends(face, obstacle, direction, right)
  nearer = if left.is_at_most(right) { left } else { right }
  proof nearer_side_is_first(face, obstacle, direction, left, right, nearer)
  nearer
}

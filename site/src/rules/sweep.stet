// Whether one edge, sliding in a straight line for ever, runs into another. Every tear and every
// jam comes down to this.
import ./geometry { Edge, Point }

part proofs/sweep

// Think of the board as lanes that run the way of the pull. This numbers them from left to right,
// and a sliding point never leaves its own.
pub fn lane(point: Point, pull: Point) -> Int { pull.x * point.y - pull.y * point.x }

// Whether the edge is on the front of its shape, and so pushes on whatever lies ahead. An edge that
// runs exactly along the pull only glides.
pub fn leads(edge: Edge, pull: Point) -> Bool { lane(edge.from, pull) < lane(edge.to, pull) }

// A point of the face, a point of the obstacle, and how far the face has slid. All three are
// fractions over `parts`, which has no limit.
pub spec data Meeting { parts: Int, on_face: Int, on_obstacle: Int, travel: Int }

// Whether the two points are then in the same place. Neither may be an end of its edge, since
// brushing past a corner does no harm.
pub spec fn meets(face: Edge, obstacle: Edge, pull: Point, at: Meeting) -> Bool {
  0 < at.on_face < at.parts
    and 0 < at.on_obstacle < at.parts
    and at.travel >= 0
    and at.parts * face.from.x + at.on_face * (face.to.x - face.from.x) + at.travel * pull.x
      == at.parts * obstacle.to.x + at.on_obstacle * (obstacle.from.x - obstacle.to.x)
    and at.parts * face.from.y + at.on_face * (face.to.y - face.from.y) + at.travel * pull.y
      == at.parts * obstacle.to.y + at.on_obstacle * (obstacle.from.y - obstacle.to.y)
}

// The front of one shape comes up against the back of another, anywhere along its path.
pub spec fn runs_into(face: Edge, obstacle: Edge, pull: Point) -> Bool {
  opaque

  claim if face == obstacle.reversed() { result == leads(face, pull) } by {
    prove if face == obstacle.reversed() {
      meets(face, obstacle, pull, Meeting { parts: 2, on_face: 1, on_obstacle: 1, travel: 0 })
    }
  }

  leads(face, pull)
    and leads(obstacle.reversed(), pull)
    and any at: Meeting { meets(face, obstacle, pull, at) }
}

pub fn strikes(face: Edge, obstacle: Edge, pull: Point) -> Bool {
  claim result == runs_into(face, obstacle, pull)

  proof gaps_decide(face, obstacle, pull)

  if not leads(face, pull) { return false }
  target = obstacle.reversed()
  if not leads(target, pull) { return false }

  (face_left, face_right) = (lane(face.from, pull), lane(face.to, pull))
  (target_left, target_right) = (lane(target.from, pull), lane(target.to, pull))
  if face_right <= target_left or target_right <= face_left { return false }

  // They share some lanes. These are positive if the target is ahead, at each side of those lanes.
  left_gap = if target_left <= face_left { target.side(face.from) } else { -face.side(target.from) }
  right_gap = if face_right <= target_right { target.side(face.to) } else { -face.side(target.to) }
  left_gap > 0 or right_gap > 0 or (left_gap == 0 and right_gap == 0)
}

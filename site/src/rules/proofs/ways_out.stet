// Why a section that clears the cake is pulled along a way out for each of its carved edges. The
// survey looks ahead from those edges, but the rules look ahead from the section's leading faces,
// so this finds the face that would hit whatever the survey saw.
part of ways_out

import ../geometry { are_apart, is_end, meet_only_at_ends, steps_around }
import ../mold { seam }
import ../sweep { runs_into }
import ./pocket { is_sawn, lies_between, pocket_has_a_face }
import ./seams { section_is_sawn, starting_at, stepped }
import ./stacking {
  Way, crossing, edges_stack, is_abreast, is_askew, is_behind, lane_of, products_cancel,
  reversing_keeps_clear, reversing_keeps_place, side_of, sign_of_product,
}

spec fn along(point: Point, direction: Point) -> Int {
  opaque

  claim -2_000_000 <= result <= 2_000_000

  direction.x * point.x + direction.y * point.y
}

// A turn this slight leaves every point of the board in the same order, apart from settling ties.
const steepness = 10_000_000

// The direction, turned very slightly to one side or the other by a `tilt` of 1 or -1.
spec fn tilted(direction: Point, tilt: Int) -> Way {
  Way {
    x: steepness * direction.x + tilt * direction.y,
    y: steepness * direction.y - tilt * direction.x,
  }
}

spec fn is_tilted(way: Way, direction: Point, is_forward: Bool) -> Bool {
  is_askew(way) and every point: Point {
    lane_of(point, way)
      == steepness * lane(point, direction)
        + if is_forward { along(point, direction) } else { -along(point, direction) }
  }
}

spec fn length_squared(direction: Point) -> Int {
  direction.x * direction.x + direction.y * direction.y
}

proof fn lane_and_along_fix_point(a: Point, b: Point, direction: Point) {
  require length_squared(direction) > 0
  claim if lane(a, direction) == lane(b, direction) and along(a, direction) == along(b, direction) {
    a == b
  }
}

proof fn tilting_settles_ties(direction: Point, is_forward: Bool) {
  spec way = tilted(direction, if is_forward { 1 } else { -1 })

  require length_squared(direction) > 0

  claim is_tilted(way, direction, is_forward)

  prove every a: Point {
    every b: Point {
      if lane_of(a, way) == lane_of(b, way) { a == b }
    }
  } by {
    lane_and_along_fix_point(a, b, direction)
  }
}

// A point that's in the same lane as an end of an edge is on the side that's nearer to it.
proof fn beside_an_end(point: Point, edge: Edge, end: Point, direction: Point) {
  spec width = lane(edge.to, direction) - lane(edge.from, direction)
  spec ahead = along(end, direction) - along(point, direction)

  require length_squared(direction) > 0, is_end(end, edge)

  claim if lane(point, direction) == lane(end, direction) {
    sign_of_product(side_of(point, edge), 1) == sign_of_product(width, ahead)
  }

  (run, across) = (
    along(edge.to, direction) - along(edge.from, direction),
    lane(end, direction) - lane(point, direction),
  )

  products_cancel(side_of(point, edge), length_squared(direction), -width, ahead, run, across)
}

// For two edges that don't cross, striking is just being behind.
proof fn striking_is_being_behind(
  face: Edge,
  obstacle: Edge,
  direction: Point,
  way: Way,
  is_forward: Bool,
) {
  spec target = obstacle.reversed()

  require length_squared(direction) > 0,
    is_tilted(way, direction, is_forward),
    meet_only_at_ends(face, obstacle)
  require leads(face, direction), leads(target, direction)
  require lane(target.from, direction) < lane(face.to, direction),
    lane(face.from, direction) < lane(target.to, direction)

  claim strikes(face, obstacle, direction) == (face == target or is_behind(face, obstacle, way))

  edges_stack(face, obstacle, way)
  beside_an_end(face.from, target, target.from, direction)
  beside_an_end(target.from, face, face.from, direction)
  beside_an_end(face.to, target, target.to, direction)
  beside_an_end(target.to, face, face.to, direction)
  left_gap = if lane(target.from, direction) <= lane(face.from, direction) {
    side_of(face.from, target)
  } else {
    -side_of(target.from, face)
  }

  right_gap = if lane(face.to, direction) <= lane(target.to, direction) {
    side_of(face.to, target)
  } else {
    -side_of(target.to, face)
  }

  prove strikes(face, obstacle, direction)
    == (left_gap > 0 or right_gap > 0 or (left_gap == 0 and right_gap == 0))
  prove if face.from == target.from {
    left_gap == 0
  } else {
    left_gap != 0 and (left_gap > 0) == is_behind(face, obstacle, way)
  }

  // The same goes for the right side.
  prove if face.to == target.to {
    right_gap == 0
  } else {
    right_gap != 0 and (right_gap > 0) == is_behind(face, obstacle, way)
  }
}

// The tilt is chosen so that an edge which glides counts as going rightward.
spec fn runs_forward(edge: Edge, direction: Point) -> Bool {
  along(edge.from, direction) < along(edge.to, direction)
}

// A lane of the tilted way, in which the survey saw `other` ahead of `edge`.
spec fn lane_seen(other: Edge, edge: Edge, direction: Point, way: Way) -> Int {
  if leads(edge, direction) {
    steepness * max(lane(edge.from, direction), lane(other.to, direction)) + steepness / 2
  } else if runs_forward(edge, direction) {
    lane_of(edge.from, way)
  } else {
    lane_of(edge.to, way) - 1
  }
}

// What the survey sees, in the terms that pocket.stet uses.
spec fn is_sighting(other: Edge, edge: Edge, direction: Point, way: Way) -> Bool {
  length_squared(direction) > 0
    and is_tilted(way, direction, runs_forward(edge, direction))
    and edge.from != edge.to
    and are_apart(edge, other)
    and not leads(edge.reversed(), direction)
    and blocks_wood_of(other, edge, direction)
}

proof fn sighting_is_a_pocket(other: Edge, edge: Edge, direction: Point, way: Way) {
  spec at = lane_seen(other, edge, direction, way)

  require is_sighting(other, edge, direction, way)

  claim crossing(edge, at, way) == 1
    and crossing(other, at, way) == -1
    and is_behind(edge, other, way)

  target = other.reversed()
  if leads(edge, direction) {
    striking_is_being_behind(edge, other, direction, way, runs_forward(edge, direction))
    return
  }

  prove along(edge.to, direction) - along(edge.from, direction)
    == direction.x * (edge.to.x - edge.from.x) + direction.y * (edge.to.y - edge.from.y)
  end = if runs_forward(edge, direction) { edge.from } else { edge.to }
  prove side_of(end, target) > 0
  beside_an_end(end, target, target.from, direction)
  beside_an_end(end, target, target.to, direction)
  prove is_abreast(end, other, way)
}

proof fn face_in_pocket_strikes(face: Edge, other: Edge, edge: Edge, direction: Point, way: Way) {
  spec at = lane_seen(other, edge, direction, way)

  require is_sighting(other, edge, direction, way),
    lies_between(face.reversed(), edge, other, at, way)
  require meet_only_at_ends(face.reversed(), edge),
    meet_only_at_ends(face.reversed(), other),
    face != edge

  claim strikes(face, other, direction)

  sighting_is_a_pocket(other, edge, direction, way)
  reversing_keeps_clear(face.reversed(), other)
  if not leads(edge, direction) {
    // The face isn't behind the gliding edge, so it reaches out over the wood beside it.
    reversing_keeps_clear(face.reversed(), edge)
    reversing_keeps_place(face, edge, way)
    face_overhangs(face, edge, direction, way)
  }

  striking_is_being_behind(face, other, direction, way, runs_forward(edge, direction))
}

proof fn face_overhangs(face: Edge, edge: Edge, direction: Point, way: Way) {
  spec own = lane(edge.from, direction)
  spec at = if runs_forward(edge, direction) {
    lane_of(edge.from, way)
  } else {
    lane_of(edge.to, way) - 1
  }

  require length_squared(direction) > 0, is_tilted(way, direction, runs_forward(edge, direction))
  require lane(edge.to, direction) == own,
    crossing(edge, at, way) == 1,
    crossing(face, at, way) == 1
  require meet_only_at_ends(face, edge), face != edge, not is_behind(face, edge, way)

  claim if runs_forward(edge, direction) {
    lane(face.from, direction) < own <= lane(face.to, direction)
  } else {
    lane(face.from, direction) <= own < lane(face.to, direction)
  }

  edges_stack(face, edge, way)
  beside_an_end(face.from, edge, edge.from, direction)
  beside_an_end(face.to, edge, edge.from, direction)
  beside_an_end(edge.from, face, face.from, direction)
  beside_an_end(edge.from, face, face.to, direction)
  beside_an_end(edge.to, face, face.from, direction)
}

// Some face of the section strikes any edge that the survey sees ahead of its carved surface.
proof fn sighting_is_a_hook(
  first: Edge,
  carved: [Edge],
  last: Edge,
  rest: [Edge],
  rear: Int,
  front: Int,
  direction: Point,
) {
  require is_sawn(first, carved, last, rest),
    0 <= rear < carved.size,
    0 <= front < rest.size,
    length_squared(direction) > 0
  require not leads(carved[rear].reversed(), direction),
    blocks_wood_of(rest[front], carved[rear], direction)
  claim any side in [first.reversed()] + carved + [last] {
    runs_into(side.reversed(), rest[front], direction)
  }

  (edge, other) = (carved[rear], rest[front])
  way = tilted(direction, if runs_forward(edge, direction) { 1 } else { -1 })
  at = lane_seen(other, edge, direction, way)
  tilting_settles_ties(direction, runs_forward(edge, direction))
  sighting_is_a_pocket(other, edge, direction, way)
  pocket_has_a_face(first, carved, last, rest, rear, front, at, way)
  prove every side in [first.reversed()] + carved + [last] {
    if lies_between(side, edge, other, at, way)
        and meet_only_at_ends(side, edge)
        and meet_only_at_ends(side, other)
        and side != edge.reversed() {
      runs_into(side.reversed(), other, direction)
    }
  } by {
    face_in_pocket_strikes(side.reversed(), other, edge, direction, way)
  }
}

// No carved face of a section that clears the cake leads, and neither of its seams hits the cake.
proof fn faces_miss_cake(mold: Mold, place: Int, index: Int) {
  require 0 <= place < mold.sections.size,
    clears(mold, place, mold.cake.edges),
    0 <= index < mold.cake.edges.size

  spec (other, direction) = (mold.cake.edges[index], mold.direction(place))
  claim not runs_into(seam(mold.cake, mold.sections[place]), other, direction)
  claim not runs_into(seam(mold.cake, mold.clockwise_neighbor(place)).reversed(), other, direction)
  claim every edge in mold.carved(place) {
    not runs_into(mold.cake.edges[edge].reversed(), other, direction)
  }

  prove every face in mold.faces(place) { not runs_into(face.edge, other, direction) }
}

proof fn nothing_blocks_wood(mold: Mold, place: Int, edge: Int, other: Int) {
  require 0 <= place < mold.sections.size, clears(mold, place, mold.cake.edges)
  require mold.carved(place).has(edge), 0 <= other < mold.cake.edges.size

  spec (edges, direction) = (mold.cake.edges, mold.direction(place))
  claim not leads(edges[edge].reversed(), direction)
    and not blocks_wood_of(edges[other], edges[edge], direction)

  faces_miss_cake(mold, place, edge)
  faces_miss_cake(mold, place, other)
  if not blocks_wood_of(edges[other], edges[edge], direction) { return }
  prove leads(edges[other].reversed(), direction)
  prove not mold.carved(place).has(other)

  (corner, span) = (mold.sections[place].corner, mold.span(place))
  (first, last) =
    (seam(mold.cake, mold.sections[place]), seam(mold.cake, mold.clockwise_neighbor(place)))
  outline = starting_at(corner, mold.cake)
  (rear, front) =
    (steps_around(corner, edge, edges.size), steps_around(corner, other, edges.size) - span)
  prove outline[..span][rear] == edges[edge] and outline[span..][front] == edges[other]
  prove every steps, side in outline[..span] {
    not runs_into(side.reversed(), edges[other], direction)
  } by {
    prove mold.carved(place).has(stepped(corner, steps, edges.size))
  }

  section_is_sawn(mold, place)
  sighting_is_a_hook(first, outline[..span], last, outline[span..], rear, front, direction)
}

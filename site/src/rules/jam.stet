// Where a section stops, if it runs into one that's still in place.
import ./geometry { Edge, Point }
import ./mold { Mold }
import ./release { clears, is_in_place }
import ./sweep { Distance, first_contact, is_clear_for, runs_into, strikes, touches_after }

part proofs/jam

// After sliding for `distance`, a section's `face` comes up against `obstacle`, an edge of the one
// at `against`. `gap` is that distance in the board's units, for drawing.
pub data Jam { face: Edge, against: Int, obstacle: Edge, distance: Distance, gap: F64 }

// The two edges really are those sections', and they really do meet there.
spec fn is_contact(jam: Jam, mold: Mold, place: Int) -> Bool {
  0 <= jam.against < mold.sections.size
    and mold.outline(place).has(jam.face)
    and mold.outline(jam.against).has(jam.obstacle)
    and runs_into(jam.face, jam.obstacle, mold.direction(place))
    and touches_after(jam.face, jam.obstacle, mold.direction(place), jam.distance)
    and identical(jam.gap, jam.distance.length(mold.direction(place)))
}

// The section can slide this far without going into the one at `other`.
spec fn gets_as_far_as(distance: Distance, mold: Mold, place: Int, other: Int) -> Bool {
  every face in mold.outline(place) {
    every obstacle in mold.outline(other) {
      if runs_into(face, obstacle, mold.direction(place)) {
        is_clear_for(face, obstacle, mold.direction(place), distance)
      }
    }
  }
}

// It's none just when nothing is in the way. Otherwise the section stops at the first wood that it
// meets, neither short of it nor inside it.
pub spec fn is_first_jam(found: Jam?, mold: Mold, place: Int, jammed: [Int]) -> Bool {
  opaque

  jam = found else return every other in 0..mold.sections.size {
    if is_in_place(other, place, jammed) { clears(mold, place, mold.outline(other)) }
  }

  is_contact(jam, mold, place)
    and is_in_place(jam.against, place, jammed)
    and not clears(mold, place, mold.outline(jam.against))
    and every other in 0..mold.sections.size {
      if is_in_place(other, place, jammed) { gets_as_far_as(jam.distance, mold, place, other) }
    }
}

// `blockers` are the sections that are in the way.
pub fn first_jam(mold: Mold, place: Int, jammed: [Int], blockers: [Int]) -> Jam? {
  require 0 <= place < mold.sections.size
  proved require every other in blockers {
    0 <= other < mold.sections.size and is_in_place(other, place, jammed)
  }

  proved require every other in 0..mold.sections.size {
    if is_in_place(other, place, jammed) {
      blockers.has(other) or clears(mold, place, mold.outline(other))
    }
  }

  claim is_first_jam(result, mold, place, jammed)

  (faces, direction) = (mold.outline(place), mold.direction(place))
  var jams = List<Jam>()
  for at, against in blockers {
    invariant every jam in jams {
      is_contact(jam, mold, place) and is_in_place(jam.against, place, jammed)
    }

    invariant every other in blockers[..at] {
      lists_all(jams, faces, mold.outline(other), direction)
    }

    jams.append(jams_against(faces, mold.outline(against), against, direction))
  }

  first = nearest(jams) else {
    prove every other in blockers { clears(mold, place, mold.outline(other)) } by {
      prove lists_all(jams, faces, mold.outline(other), direction)
      clearing_goes_by_edges(mold, place, other)
    }

    return none
  }

  prove is_contact(first, mold, place)
  proof clearing_goes_by_edges(mold, place, first.against)
  prove every other in 0..mold.sections.size {
    if is_in_place(other, place, jammed) { gets_as_far_as(first.distance, mold, place, other) }
  } by {
    if blockers.has(other) {
      nearest_is_clear(jams, first, faces, mold.outline(other), direction)
    } else {
      clearing_goes_by_edges(mold, place, other)
    }
  }

  first
}

fn jams_against(faces: [Edge], obstacles: [Edge], against: Int, direction: Point) -> List<Jam> {
  claim every jam in result {
    jam.against == against
      and faces.has(jam.face)
      and obstacles.has(jam.obstacle)
      and runs_into(jam.face, jam.obstacle, direction)
      and touches_after(jam.face, jam.obstacle, direction, jam.distance)
      and identical(jam.gap, jam.distance.length(direction))
  }

  claim lists_all(result, faces, obstacles, direction)

  var jams = List<Jam>()
  for obstacle in obstacles {
    for j, face in faces {
      invariant lists_all(jams, faces[..j], [obstacle], direction)

      if not strikes(face, obstacle, direction) { continue }
      distance = first_contact(face, obstacle, direction)
      jams.push(Jam { face, against, obstacle, distance, gap: distance.length(direction) })
    }
  }

  jams
}

// Edges that only meet at a corner may tie with two that lie flat against each other, and the flat
// ones are the plainer thing to show.
fn nearest(jams: [Jam]) -> Jam? {
  claim (result is none) == jams.is_empty()
  claim if result is some(first) {
    (any jam in jams { identical(jam, first) })
      and every jam in jams { first.distance.is_at_most(jam.distance) }
  }

  var first = try jams.first()
  for jam in jams {
    if not jam.distance.is_at_most(first.distance) { continue }
    is_tie = first.distance.is_at_most(jam.distance)
    if is_tie and (first.is_flat() or not jam.is_flat()) { continue }

    first = jam
  }

  first
}

fn Jam.is_flat(self) -> Bool { @face == @obstacle.reversed() }

// How much pastry each of a section's faces tears off. The exact rules have said which faces hook
// the cake, and this slices it in floating point.
import ./geometry { Edge }
import ./mold { Face }
import ./pastry { Piece }
import ./vector { Vector }

// The pastry that one face tears off, which it reaches after sliding for `gap`. A graze has no
// pieces.
pub data Tear { face: Face, gap: F64, pieces: List<Piece> }

// The face has the slice's middle in its path, and none of the others gets there sooner.
spec fn reaches_first(face: Face, slice: Piece, hooks: [Face], direction: Vector) -> Bool {
  opaque

  distance = distance_from(face.edge, slice.middle(), direction) else return false
  distance > 0.0 and every rival in hooks {
    if distance_from(rival.edge, slice.middle(), direction) is some(other) {
      not (0.0 < other < distance)
    }
  }
}

// The piece is a slice that the face reached first, or as much of one as it got to before a jam.
spec fn is_taken_by(
  piece: Piece,
  face: Face,
  hooks: [Face],
  direction: Vector,
  limit: F64?,
) -> Bool {
  opaque

  any slice: Piece {
    reaches_first(face, slice, hooks, direction)
      and identical(split_at_limit(slice, face.edge, direction, limit).0, some(piece))
  }
}

pub spec fn goes_to_first_comers(
  tears: [Tear],
  hooks: [Face],
  direction: Vector,
  limit: F64?,
) -> Bool {
  every tear in tears {
    every piece in tear.pieces { is_taken_by(piece, tear.face, hooks, direction, limit) }
  }
}

// Moves the pastry that's in the hooks' way out of `remains`. A jammed section stops at `limit`.
pub fn tear_off(
  edit remains: List<Piece>,
  hooks: [Face],
  direction: Vector,
  limit: F64?,
) -> List<Tear> {
  claim every tear in result { hooks.has(tear.face) }
  claim goes_to_first_comers(result, hooks, direction, limit)

  var tears = hooks.map(face => Tear { face, gap: F64.infinity(), pieces: [] })
  ends = hooks.flat_map(hook => [Vector.of(hook.edge.from), Vector.of(hook.edge.to)])
  for piece in remains.take() {
    // Each slice is wholly in a face's way, or wholly out of it. A piece that's untouched stays in
    // one, so that there are fewer to draw.
    slices = piece.sliced(ends, direction)
    if slices.all(slice => is_spared(slice, hooks, direction, limit)) {
      remains.push(piece)
      continue
    }

    for slice in slices {
      invariant goes_to_first_comers(tears, hooks, direction, limit)

      if nearest_behind(slice, hooks, direction) is some(i) {
        (torn, spared) = split_at_limit(slice, hooks[i].edge, direction, limit)
        if torn is some(part) { tears[i].add(part, direction) }
        if spared is some(part) { remains.push(part) }
      } else {
        remains.push(slice)
      }
    }
  }

  tears.into_filtered(tear => not tear.pieces.is_empty())
}

// The slice is in no hook's path, or the section jams before it gets there.
fn is_spared(slice: Piece, hooks: [Face], direction: Vector, limit: F64?) -> Bool {
  first = nearest_behind(slice, hooks, direction) else return true
  split_at_limit(slice, hooks[first].edge, direction, limit).0 is none
}

// Several faces may have a slice in their path, but only the first to reach it does the damage.
fn nearest_behind(slice: Piece, hooks: [Face], direction: Vector) -> Int? {
  claim if result is some(i) {
    0 <= i < hooks.size and reaches_first(hooks[i], slice, hooks, direction)
  }

  // No slice that's in a hook's path is passed over.
  claim if result is none {
    every hook in hooks {
      not ((distance_from(hook.edge, slice.middle(), direction) else -1.0) > 0.0)
    }
  }

  distances = hooks.map(hook => distance_from(hook.edge, slice.middle(), direction) else -1.0)
  distances.find(try distances.filter(distance => distance > 0.0).min())
}

// How far the edge has to slide to reach the point. It's negative if the point is behind, and none
// if the edge passes it by.
fn distance_from(edge: Edge, point: Vector, direction: Vector) -> F64? {
  (run, offset) = (Vector.of(edge.to) - Vector.of(edge.from), point - Vector.of(edge.from))
  along = direction.cross(offset) / direction.cross(run)
  if -0.000000001 <= along <= 1.000000001 { offset.cross(run) / direction.cross(run) } else { none }
}

fn split_at_limit(slice: Piece, face: Edge, direction: Vector, limit: F64?) -> (Piece?, Piece?) {
  distance = limit else return (slice, none)
  (stop, run) =
    (Vector.of(face.from) + direction * distance, Vector.of(face.to) - Vector.of(face.from))
  (slice.right_of(stop, run), slice.right_of(stop, -run))
}

fn Tear.add(edit self, piece: Piece, direction: Vector) {
  claim @face == old @face and identical(@pieces, old @pieces + [piece])

  for corner in piece.corners {
    if distance_from(@face.edge, corner, direction) is some(gap) { @gap = min(@gap, max(gap, 0.0)) }
  }

  @pieces.push(piece)
}

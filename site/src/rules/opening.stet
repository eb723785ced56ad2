// Takes each section through its turn, in the mold's order. The exact rules say which faces hook
// the cake and which sections jam, and tearing.stet works out the pastry that's lost.
import ./jam { Jam, first_jam, is_first_jam }
import ./mold { Face, Mold }
import ./pastry { Piece, pieces_of }
import ./release { clears, clears_everything, comes_out_whole, gets_away, is_in_the_way, outcome }
import ./sweep { first_contact, strikes }
import ./tearing { Tear, goes_to_first_comers, tear_off }
import ./vector { Vector }

// A section that isn't released may have no tear and no jam, if all the pastry that was in its way
// has been torn off already.
pub data Pull { is_released: Bool, tears: List<Tear>, jam: Jam? }

pub fn Pull.is_uneventful(self) -> Bool { @tears.is_empty() and @jam is none }

// There's a pull for each section, in the mold's order, whatever tears or jams.
pub data Opening { pulls: List<Pull>, remains: List<Piece> }

// The places of the sections that jammed, in opening order.
pub fn jammed_in(pulls: [Pull]) -> List<Int> {
  claim every place in result { 0 <= place < pulls.size }
  claim every place, pull in pulls { result.has(place) == (pull.jam is not none) }

  List.filled_by(pulls.size, place => place).filter(place => pulls[place].jam is not none)
}

// The pull is told as the rules found it, and only a face that runs into the cake is blamed for a
// tear.
spec fn is_faithful(pull: Pull, mold: Mold, place: Int, jammed: [Int]) -> Bool {
  pull.is_released == gets_away(mold, place, jammed) and every tear in pull.tears {
    mold.faces(place).has(tear.face)
      and is_in_the_way(mold.cake.edges, tear.face, mold.direction(place))
  }
}

// Each piece is blamed on the hook that got to it first.
spec fn blames_first_comers(pull: Pull, mold: Mold, place: Int, jammed: [Int]) -> Bool {
  opaque

  goes_to_first_comers(
    pull.tears,
    outcome(mold, place, jammed).hooks,
    Vector.of(mold.direction(place)).unit(),
    pull.jam?.gap,
  )
}

pub fn open(mold: Mold) -> Opening {
  // Every section has one turn, and meets the later sections and those that have jammed by then.
  claim result.pulls.size == mold.sections.size
  claim every place, pull in result.pulls {
    jammed = jammed_in(result.pulls[..place])
    is_faithful(pull, mold, place, jammed)
      and blames_first_comers(pull, mold, place, jammed)
      and is_first_jam(pull.jam, mold, place, jammed)
  }

  // No section leaves through wood that's still there, and a mold that jams never counts as whole.
  claim every place, pull in result.pulls {
    every other, its in result.pulls {
      if pull.jam is none and (other > place or its.jam is not none) {
        clears(mold, place, mold.outline(other))
      }
    }
  }

  claim every pull in result.pulls {
    pull.jam is none or not (pull.is_released or comes_out_whole(mold))
  }

  // Something is shown to go wrong just when the rules say that it does, and by the end of the
  // first pull that's at fault.
  claim result.pulls.all(pull => pull.is_uneventful())
    == every place in 0..mold.sections.size { clears_everything(mold, place) }
  claim every place, pull in result.pulls {
    pull.is_released or any shown in 0..=place { not result.pulls[shown].is_uneventful() }
  }

  var pulls = List<Pull>(), remains = pieces_of(mold.cake)
  for place in 0..mold.sections.size {
    invariant every at, pull in pulls {
      jammed = jammed_in(pulls[..at])
      is_faithful(pull, mold, at, jammed)
        and blames_first_comers(pull, mold, at, jammed)
        and is_first_jam(pull.jam, mold, at, jammed)
    }

    invariant every at, pull in pulls {
      pull.is_released or any shown in 0..=at { not pulls[shown].is_uneventful() }
    }

    is_cake_whole = pulls.all(pull => pull.tears.is_empty())
    pulls.push(pull_away(edit remains, is_cake_whole, mold, place, jammed_in(pulls)))
  }

  Opening { pulls, remains }
}

fn pull_away(
  edit remains: List<Piece>,
  is_cake_whole: Bool,
  mold: Mold,
  place: Int,
  jammed: [Int],
) -> Pull {
  require 0 <= place < mold.sections.size
  claim is_faithful(result, mold, place, jammed)
  claim blames_first_comers(result, mold, place, jammed)
  claim is_first_jam(result.jam, mold, place, jammed)
  claim result.is_released == gets_away(mold, place, jammed)
  claim if result.is_released { result.is_uneventful() }
  claim if is_cake_whole and result.is_uneventful() { result.is_released }

  found = outcome(mold, place, jammed)
  jam = first_jam(mold, place, jammed, found.blockers)
  var tears = tear_off(edit remains, found.hooks, Vector.of(mold.direction(place)).unit(), jam?.gap)

  // Nothing has gone from a cake that's whole, so a hook that took no piece has grazed it. No mold
  // is known to get here. It lets the proof that a mishap is shown do without floating point.
  if is_cake_whole and tears.is_empty() and jam is none and not found.hooks.is_empty() {
    tears.push(graze(mold, place, found.hooks))
  }

  prove every tear in tears { found.hooks.has(tear.face) }
  prove every tear in tears {
    mold.faces(place).has(tear.face)
      and is_in_the_way(mold.cake.edges, tear.face, mold.direction(place))
  }

  prove if not tears.is_empty() { found.hooks.has(tears[0].face) }
  Pull { is_released: found.is_released(), tears, jam }
}

// The share of the cake that has been torn off, from 0 to 1.
pub fn Opening.share_lost(self) -> F64 {
  lost = @pulls.sum(pull => pull.tears.sum(tear => tear.pieces.sum(piece => piece.area())))
  lost / (lost + @remains.sum(piece => piece.area()))
}

// A tear that rounding has left with no piece. It's blamed on the hook that touches the cake first.
fn graze(mold: Mold, place: Int, hooks: [Face]) -> Tear {
  claim hooks.has(result.face) and result.pieces.is_empty()

  direction = mold.direction(place)
  var touches = List<Tear>()
  for face in hooks {
    for edge in mold.cake.edges {
      if not strikes(face.edge, edge, direction) { continue }
      touches.push(Tear {
        face,
        gap: first_contact(face.edge, edge, direction).length(direction),
        pieces: [],
      })
    }
  }

  touches.min_by(tear => tear.gap) else panic("a hook runs into the cake")
}

// Takes each section through its turn, in the mold's order. The exact rules say which faces hook
// the cake and which sections jam, and tearing.stet works out the pastry that's lost.
import ./jam { Jam, first_jam, is_first_jam }
import ./mold { Face, Mold }
import ./pastry { Piece, pieces_of }
import ./release { clears, clears_everything, comes_out_whole, gets_away, is_in_the_way, outcome }
import ./sweep { first_contact, strikes }
import ./tearing { Tear, goes_to_first_comers, tear_off }
import ./vector { Vector }

// What happens when one section is pulled. One that isn't released may have no tear and no jam, if
// all the pastry that was in its way has been torn off already.
pub data Turn { is_released: Bool, tears: List<Tear>, jam: Jam? }

pub fn Turn.is_uneventful(self) -> Bool { @tears.is_empty() and @jam is none }

// There's a turn for each section, in the mold's order, whatever tears or jams.
pub data Opening { turns: List<Turn>, remains: List<Piece> }

// The places of the sections that jammed, in opening order.
pub fn jammed_in(turns: [Turn]) -> List<Int> {
  claim every place in result { 0 <= place < turns.size }
  claim every place, turn in turns { result.has(place) == (turn.jam is not none) }

  List.filled_by(turns.size, place => place).filter(place => turns[place].jam is not none)
}

// The turn is told as the rules found it, and only a face that runs into the cake is blamed for a
// tear.
spec fn is_faithful(turn: Turn, mold: Mold, place: Int, jammed: [Int]) -> Bool {
  turn.is_released == gets_away(mold, place, jammed) and every tear in turn.tears {
    mold.faces(place).has(tear.face)
      and is_in_the_way(mold.cake.edges, tear.face, mold.direction(place))
  }
}

// Each piece is blamed on the hook that got to it first.
spec fn blames_first_comers(turn: Turn, mold: Mold, place: Int, jammed: [Int]) -> Bool {
  opaque

  goes_to_first_comers(
    turn.tears,
    outcome(mold, place, jammed).hooks,
    Vector.of(mold.direction(place)).unit(),
    turn.jam?.gap,
  )
}

pub fn open(mold: Mold) -> Opening {
  // Every section has one turn, and meets the later sections and those that have jammed by then.
  claim result.turns.size == mold.sections.size
  claim every place, turn in result.turns {
    jammed = jammed_in(result.turns[..place])
    is_faithful(turn, mold, place, jammed)
      and blames_first_comers(turn, mold, place, jammed)
      and is_first_jam(turn.jam, mold, place, jammed)
  }

  // No section leaves through wood that's still there, and a mold that jams never counts as whole.
  claim every place, turn in result.turns {
    every other, its in result.turns {
      if turn.jam is none and (other > place or its.jam is not none) {
        clears(mold, place, mold.outline(other))
      }
    }
  }

  claim every turn in result.turns {
    turn.jam is none or not (turn.is_released or comes_out_whole(mold))
  }

  // Something is shown to go wrong just when the rules say that it does, and by the end of the
  // first turn that's at fault.
  claim result.turns.all(turn => turn.is_uneventful())
    == every place in 0..mold.sections.size { clears_everything(mold, place) }
  claim every place, turn in result.turns {
    turn.is_released or any shown in 0..=place { not result.turns[shown].is_uneventful() }
  }

  var turns = List<Turn>(), remains = pieces_of(mold.cake)
  for place in 0..mold.sections.size {
    invariant every at, turn in turns {
      jammed = jammed_in(turns[..at])
      is_faithful(turn, mold, at, jammed)
        and blames_first_comers(turn, mold, at, jammed)
        and is_first_jam(turn.jam, mold, at, jammed)
    }

    invariant every at, turn in turns {
      turn.is_released or any shown in 0..=at { not turns[shown].is_uneventful() }
    }

    is_cake_whole = turns.all(turn => turn.tears.is_empty())
    turns.push(take_turn(edit remains, is_cake_whole, mold, place, jammed_in(turns)))
  }

  Opening { turns, remains }
}

fn take_turn(
  edit remains: List<Piece>,
  is_cake_whole: Bool,
  mold: Mold,
  place: Int,
  jammed: [Int],
) -> Turn {
  require 0 <= place < mold.sections.size
  claim is_faithful(result, mold, place, jammed)
  claim blames_first_comers(result, mold, place, jammed)
  claim is_first_jam(result.jam, mold, place, jammed)
  claim if result.is_released { result.is_uneventful() }
  claim if is_cake_whole and result.is_uneventful() { result.is_released }

  found = outcome(mold, place, jammed)
  jam = first_jam(mold, place, jammed, found.blockers)
  var tears = tear_off(edit remains, found.hooks, Vector.of(mold.direction(place)).unit(), jam?.gap)

  // Nothing has gone from a cake that's whole, so a hook that took no piece has grazed it. No mold
  // is known to get here. It lets the proof that a mishap is shown do without floating point.
  if is_cake_whole and tears.is_empty() and jam is none and not found.hooks.is_empty() {
    tears.push(graze(mold, place, found.hooks))
  }

  prove every tear in tears { found.hooks.has(tear.face) }
  prove every tear in tears {
    mold.faces(place).has(tear.face)
      and is_in_the_way(mold.cake.edges, tear.face, mold.direction(place))
  }

  prove if not tears.is_empty() { found.hooks.has(tears[0].face) }
  Turn { is_released: found.is_released(), tears, jam }
}

// The share of the cake that has been torn off, from 0 to 1.
pub fn Opening.share_lost(self) -> F64 {
  lost = @turns.sum(turn => turn.tears.sum(tear => tear.pieces.sum(piece => piece.area())))
  lost / (lost + @remains.sum(piece => piece.area()))
}

// A tear that rounding has left with no piece. It's blamed on the hook that touches the cake first.
fn graze(mold: Mold, place: Int, hooks: [Face]) -> Tear {
  claim hooks.has(result.face) and result.pieces.is_empty()

  direction = mold.direction(place)
  var touches = List<Tear>()
  for face in hooks {
    for edge in mold.cake.edges {
      if not strikes(face.edge, edge, direction) { continue }
      touches.push(Tear {
        face,
        gap: first_contact(face.edge, edge, direction).length(direction),
        pieces: [],
      })
    }
  }

  touches.min_by(tear => tear.gap) else panic("a hook runs into the cake")
}

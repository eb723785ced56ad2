// Where everything is at each moment of an opening. Time counts in turns, so the section at place 2
// moves between 2.0 and 3.0.
import math { pi }
import ./rules/opening { Turn }

// Torn pastry is carried this far, and then dropped where it can be seen.
const carry = 260.0

// A section that jams gets there at the first of these points in its turn, and is tugged until the
// second. It spends the rest sliding back.
const jams_at = 0.5
const let_go_at = 0.8

// How much of its turn a section has had, from 0 to 1.
pub fn progress(time: F64, place: Int) -> F64 { (time - F64(place)).clamp(0.0, 1.0) }

// How far a section is from where it started.
pub fn travel(turn: Turn, progress: F64) -> F64 {
  if turn.jam is none or progress <= let_go_at { return reach(turn, progress) }
  reach(turn, progress) * (1.0 - progress) / (1.0 - let_go_at)
}

// How far a section has got, even if it has slid back since. It always reaches the furthest thing
// that it hits.
pub fn reach(turn: Turn, progress: F64) -> F64 {
  if turn.jam is some(jam) {
    return jam.gap * min(progress / jams_at, 1.0) + rattle(progress)
  }

  furthest = turn.tears.map(tear => tear.gap).max() else 0.0
  (800.0 + 1.6 * furthest) * progress * progress
}

// Whether the section has come up against the wood that stops it.
pub fn has_jammed(turn: Turn, progress: F64) -> Bool {
  progress > 0.0 and turn.jam is some(jam) and jam.gap <= reach(turn, progress)
}

// A jammed section is tugged three times.
fn rattle(progress: F64) -> F64 {
  tugs = 3.0 * (progress - jams_at) / (let_go_at - jams_at)
  if jams_at < progress < let_go_at { 16.0 * (tugs * pi).sin().abs() } else { 0.0 }
}

// A section that gets away fades, to make room for the next.
pub fn opacity(turn: Turn, progress: F64) -> F64 {
  if turn.jam is none { ((1.0 - progress) * 3.0).clamp(0.0, 1.0) } else { 1.0 }
}

// How far the pastry that's `gap` ahead of a section has been pushed.
pub fn pushed(turn: Turn, gap: F64, progress: F64) -> F64 {
  (reach(turn, progress) - gap).clamp(0.0, carry)
}

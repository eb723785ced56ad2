// Where everything is at each moment of an opening. Time counts in pulls, so the section at place 2
// moves between 2.0 and 3.0.
import math { pi }
import ./rules/damage { Pull }

// Torn pastry is carried this far, and then dropped where it can be seen.
const carry = 260.0

// How much of its pull a section has had, from 0 to 1.
pub fn progress(time: F64, place: Int) -> F64 { (time - F64(place)).clamp(0.0, 1.0) }

// How far a section has slid. It always reaches the furthest thing that it hits.
pub fn travel(pull: Pull, progress: F64) -> F64 {
  if pull.jam is some(jam) { return jam.gap * min(progress * 2.0, 1.0) + rattle(progress) }
  furthest = pull.tears.map(tear => tear.gap).max() else 0.0
  (800.0 + 1.6 * furthest) * progress * progress
}

// A jammed section is tugged three times.
fn rattle(progress: F64) -> F64 {
  if 0.5 < progress < 1.0 { 16.0 * (progress * 6.0 * pi).sin().abs() } else { 0.0 }
}

// A section that gets away fades, to make room for the next.
pub fn opacity(pull: Pull, progress: F64) -> F64 {
  if pull.jam is none { ((1.0 - progress) * 3.0).clamp(0.0, 1.0) } else { 1.0 }
}

// How far the pastry that's `gap` ahead of a section has been pushed.
pub fn pushed(pull: Pull, gap: F64, progress: F64) -> F64 {
  (travel(pull, progress) - gap).clamp(0.0, carry)
}

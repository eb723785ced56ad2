// Where things are on the board, in the rules' units. The pictures and the pointer both go by this.
import ./rules/compass { Heading, toward }
import ./rules/mold { Mold }
import ./rules/vector { Vector }

// The board reaches this far from its middle, on each side.
pub const extent = 1180.0

pub const fan_radius = 175.0
pub const arrow_length = 235.0

pub fn unit(heading: Heading) -> Vector { Vector.of(toward(heading)).unit() }

// The pivot of a section's fan and arrow.
pub fn hub(mold: Mold, place: Int) -> Vector { unit(mold.outward(place)) * 895.0 }

pub fn arrow_tip(mold: Mold, place: Int) -> Vector {
  hub(mold, place) + unit(mold.sections[place].pull) * arrow_length
}

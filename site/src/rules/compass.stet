// The 72 directions that a section can be pulled in. The same 72 mark the pegs round the block's
// rim, where the seams end.
import ./geometry { Coordinate, Point }

pub const heading_count = 72
pub const degrees_apart = 5

// 0 is straight up, and they count clockwise.
pub type Heading = Int where 0 <= it < heading_count

const quarter = 18

// 1000 × sin(5° × i), rounded. Building the whole circle from one quarter makes opposite headings
// exactly opposite, and the diagonals exactly diagonal.
const sines: [Coordinate; 19] = [
  0, 87, 174, 259, 342, 423, 500, 574, 643, 707, 766, 819, 866, 906, 940, 966, 985, 996, 1000,
]

// The point of the rim that lies in this direction from the middle.
pub fn toward(heading: Heading) -> Point {
  (near, far) = (sines[heading % quarter], sines[quarter - heading % quarter])
  match heading / quarter {
    0 => Point { x: near, y: -far }
    1 => Point { x: far, y: near }
    2 => Point { x: -near, y: far }
    else => Point { x: -far, y: -near }
  }
}

pub fn turned(heading: Heading, steps: Int) -> Heading {
  (heading + steps).floor_mod(heading_count)
}

pub fn nearest_heading(x: F64, y: F64) -> Heading {
  turned(0, (x.atan2(-y).to_degrees() / F64(degrees_apart)).round().to_int_clamped(-36, 36))
}

// Every heading, starting with this one and fanning out to both sides.
pub fn nearest_first(heading: Heading) -> List<Heading> {
  claim every other: Heading { result.has(other) }

  headings =
    List.filled_by(heading_count, i => turned(heading, if i % 2 == 0 { -i / 2 } else { i / 2 + 1 }))
  prove every other: Heading {
    steps = (other - heading).floor_mod(heading_count)
    headings[if 1 <= steps <= 36 { 2 * steps - 1 } else { 2 * (72 - steps) % 144 }] == other
  }

  headings
}

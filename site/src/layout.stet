// Where things are on the board, in the rules' units. The pictures and the pointer both go by this.
import ./rules/compass { Heading, toward }
import ./rules/geometry { Edge, Point }
import ./rules/mold { Mold }
import ./rules/vector { Vector }

// The board reaches this far from its middle, on each side.
pub const extent = 1180.0

pub const fan_radius = 215.0
pub const arrow_length = 262.0

pub fn unit(heading: Heading) -> Vector { Vector.of(toward(heading)).unit() }

// The pivot of a section's fan and arrow.
pub fn hub(mold: Mold, place: Int) -> Vector { unit(mold.outward(place)) * 868.0 }

pub fn arrow_tip(mold: Mold, place: Int) -> Vector {
  hub(mold, place) + unit(mold.sections[place].pull) * arrow_length
}

// The point of the board that a pointer is over.
pub fn pointed_at(event: PointerEvent) -> Vector {
  (Vector { x: event.x / event.width, y: event.y / event.height } * 2.0 - 1.0) * extent
}

// The number of the corner that's nearest to a point.
pub fn nearest_corner(corners: [Point], at: Vector) -> Int? {
  corners.find_min_by(corner => (Vector.of(corner) - at).length())
}

pub fn distance_to(edge: Edge, at: Vector) -> F64 {
  at.distance_to_edge(Vector.of(edge.from), Vector.of(edge.to))
}

// A line from a point that's inside an outline crosses it an odd number of times.
pub fn is_inside(outline: [Edge], at: Vector) -> Bool {
  crossings = outline.count(edge => {
    (from, to) = (Vector.of(edge.from), Vector.of(edge.to))
    (from.y > at.y) != (to.y > at.y) and ((to - from).cross(at - from) > 0.0) == (to.y > from.y)
  })

  crossings % 2 == 1
}

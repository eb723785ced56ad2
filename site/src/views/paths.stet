// Shapes as the text that SVG wants.
import ../layout { extent }
import ../rules/compass { Heading, degrees_apart }
import ../rules/geometry { Edge, Point }
import ../rules/mold { Mold }
import ../rules/pastry { Piece }
import ../rules/vector { Vector }

pub const view_box = "{-extent} {-extent} {2.0 * extent} {2.0 * extent}"

pub fn pair(point: Vector) -> Text { "{point.x.round_to(1)},{point.y.round_to(1)}" }

pub fn points(corners: [Point]) -> Text { corners.map(corner => "{corner.x},{corner.y}").join(" ") }

pub fn section_points(mold: Mold, place: Int) -> Text {
  points(mold.outline(place).map(edge => edge.from))
}

pub fn polygon(corners: [Vector]) -> Text { "M{corners.map(corner => pair(corner)).join(" ")}Z" }

pub fn lines(edges: [Edge]) -> Text {
  edges.map(edge => "M{points([edge.from, edge.to])}").join("")
}

pub fn moved_to(point: Vector) -> Text { "translate({pair(point)})" }

pub fn pieces(pastry: [Piece]) -> Text { pastry.map(piece => polygon(piece.corners)).join("") }

pub fn turned_to(heading: Heading) -> Text { "rotate({heading * degrees_apart})" }

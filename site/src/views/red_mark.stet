// The red line on an edge that's at fault, on a mold or in the studio.
import ../rules/geometry { Edge }
import ../rules/vector { Vector }
import ./paths

const line_width = 22.0
const max_width = 70.0

// The mark of an edge that's shorter than `full_length` makes up for that in width, so that it
// stands out from the dots at its ends.
pub view RedMark(edge: Edge, full_length: F64, ...path) {
  <path class="red-mark" d={paths.lines([edge])} stroke-width={width_of(edge, full_length)} .../>
}

fn width_of(edge: Edge, full_length: F64) -> F64 {
  length = (Vector.of(edge.to) - Vector.of(edge.from)).length()
  (line_width * full_length / length).clamp(line_width, max_width).round()
}

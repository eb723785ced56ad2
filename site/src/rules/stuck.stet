// Which sections no order or arrows can release. That depends only on the seams.
import ./compass { Heading, nearest_first, toward }
import ./geometry { Edge, Point }
import ./mold { Mold }
import ./sweep { leads, strikes }

// The places of the stuck sections, in order. Taking a section away never traps another, so any
// that can go next may as well, and those that are left at the end hold each other in.
pub fn stuck_places(mold: Mold) -> List<Int> {
  outlines = outlines_of(mold)
  var standing = List.filled_by(mold.sections.size, place => place)
  while standing.first_where(it => way_out(mold, outlines, it, standing) is not none)
      is some(free) {
    standing.retain(place => place != free)
  }

  standing
}

// How many of the cake's edges are in stuck sections.
pub fn stuck_edge_count(mold: Mold) -> Int { stuck_places(mold).sum(place => mold.span(place)) }

// The earliest section, from this place on, that some arrow would release here, and the smallest
// turn of its arrow that does so.
pub fn next_to_go(mold: Mold, place: Int) -> (Int, Heading)? {
  outlines = outlines_of(mold)
  standing = List.filled_by(mold.sections.size - place, i => place + i)
  for candidate in place..mold.sections.size {
    if way_out(mold, outlines, candidate, standing) is some(heading) { return (candidate, heading) }
  }

  none
}

fn outlines_of(mold: Mold) -> List<List<Edge>> {
  List.filled_by(mold.sections.size, place => mold.outline(place))
}

// The heading nearest to a section's arrow that takes it past the cake and the standing sections.
fn way_out(mold: Mold, outlines: [List<Edge>], place: Int, standing: [Int]) -> Heading? {
  nearest_first(mold.sections[place].pull).first_where(heading => {
    pull = toward(heading)
    slides_past(outlines[place], mold.cake.edges, pull)
      and standing.all(
        other => other == place or slides_past(outlines[place], outlines[other], pull)
      )
  })
}

fn slides_past(outline: [Edge], obstacles: [Edge], pull: Point) -> Bool {
  // An outline ends with its carved faces, which are the likeliest to catch.
  for face in reverse outline {
    if leads(face, pull) and obstacles.any(obstacle => strikes(face, obstacle, pull)) {
      return false
    }
  }

  true
}

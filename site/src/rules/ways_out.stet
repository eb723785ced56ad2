// The headings along which the wood against one edge of a cake would get clear of it.
import ./cake { Cake }
import ./compass { Heading, heading_count, toward }
import ./geometry { Edge, Point }
import ./mold { Mold }
import ./release { clears }
import ./sweep { lane, leads, strikes }

part proofs/ways_out

pub spec fn is_way_out(heading: Heading, edge: Edge, cake: Cake) -> Bool {
  opaque

  not leads(edge.reversed(), toward(heading))
    and every other in cake.edges { not blocks_wood_of(other, edge, toward(heading)) }
}

// A section that clears the cake is pulled along a way out for each of its edges.
pub proof fn clearing_takes_a_way_out(mold: Mold, place: Int, edge: Int) {
  require 0 <= place < mold.sections.size,
    clears(mold, place, mold.cake.edges),
    mold.carved(place).has(edge)
  claim is_way_out(mold.sections[place].pull, mold.cake.edges[edge], mold.cake)

  nothing_blocks_wood(mold, place, edge, edge)
  prove every i, other in mold.cake.edges {
    not blocks_wood_of(other, mold.cake.edges[edge], mold.direction(place))
  } by {
    nothing_blocks_wood(mold, place, edge, i)
  }
}

pub fn ways_out_from(edge: Edge, cake: Cake) -> List<Heading> {
  claim every heading: Heading { result.has(heading) == is_way_out(heading, edge, cake) }

  List<Heading>.filled_by(heading_count, heading => heading).filter(heading => {
    direction = toward(heading)
    not leads(edge.reversed(), direction)
      and not cake.edges.any(other => blocks_wood_of(other, edge, direction))
  })
}

// Whether the wood against `edge` would be pulled into `other`, another edge of the cake.
fn blocks_wood_of(other: Edge, edge: Edge, direction: Point) -> Bool {
  if leads(edge, direction) { return strikes(edge, other, direction) }

  // The edge runs exactly along the pull, so its wood is in the lanes just to one side of it.
  (target, own) = (other.reversed(), lane(edge.from, direction))
  (left, right) = (lane(target.from, direction), lane(target.to, direction))
  if direction.x * (edge.to.x - edge.from.x) + direction.y * (edge.to.y - edge.from.y) > 0 {
    left < own <= right and target.side(edge.from) > 0
  } else {
    left <= own < right and target.side(edge.to) > 0
  }
}

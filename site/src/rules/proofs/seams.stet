// Why each section of a mold has the shape that pocket.stet needs.
import ../cake { Cake, is_clockwise, max_radius, turns_right_at_outermost }
import ../compass { Heading, toward }
import ../geometry {
  Edge, Point, is_end, is_loop, meet_only_at_ends, never_touches_itself, next_around, steps_around,
}
import ../mold { Mold, seam }
import ./pocket { gets_past, is_sawn, stay_apart }
import ./stacking { products_cancel }
import ./winding { is_beyond, nearer_falls_short, shortfall }

proof fn peg_is_far_out(peg: Heading) {
  claim toward(peg).radius_squared() > max_radius * max_radius
}

proof fn rim_is_convex(a: Heading, b: Heading) {
  claim toward(a) == toward(b) or shortfall(toward(a), toward(b)) > 0
}

// No edge reaches a point that's beyond both of its ends.
proof fn beyond_is_out_of_reach(point: Point, edge: Edge) {
  require shortfall(edge.from, point) > 0, shortfall(edge.to, point) > 0
  claim not edge.has(point) and not is_end(point, edge)

  (near, far) = (shortfall(edge.from, point), shortfall(edge.to, point))
  products_cancel(far, edge.from.x - point.x, near, point.x - edge.to.x, edge.side(point), point.y)
}

proof fn corners_fall_short(cake: Cake, index: Int, peg: Heading) {
  require 0 <= index < cake.edges.size
  claim shortfall(cake.edges[index].from, toward(peg)) > 0
    and shortfall(cake.edges[index].to, toward(peg)) > 0

  peg_is_far_out(peg)
  nearer_falls_short(cake.corner(index), toward(peg))
}

proof fn seam_gets_past(mold: Mold, place: Int, index: Int) {
  require 0 <= place < mold.sections.size, 0 <= index < mold.cake.edges.size

  spec (line, edge) = (seam(mold.cake, mold.sections[place]), mold.cake.edges[index])
  claim meet_only_at_ends(edge, line) and is_beyond(line.to, edge) and not is_end(line.to, edge)

  (edges, corner) = (mold.cake.edges, mold.sections[place].corner)
  corners_fall_short(mold.cake, index, mold.sections[place].peg)
  beyond_is_out_of_reach(line.to, edge)

  // The seam can't run along an edge at its own corner, since it would touch the one after that.
  if index == corner {
    prove not edges[next_around(index, edges.size)].touches(line)
    prove edge.side(line.from) == 0
  } else if next_around(index, edges.size) == corner {
    prove not edges[if index == 0 { edges.size - 1 } else { index - 1 }].touches(line)
    prove edge.side(line.from) == 0
  } else {
    prove not edge.touches(line)
  }
}

proof fn seams_stay_apart(mold: Mold, a: Int, b: Int) {
  require 0 <= a < b < mold.sections.size

  spec (first, last) = (seam(mold.cake, mold.sections[a]), seam(mold.cake, mold.sections[b]))
  claim stay_apart(first, last) and stay_apart(last, first)

  prove mold.sections[..b][a] == mold.sections[a]
  prove not first.touches(last)
  prove first.side(first.from) == 0 and first.side(first.to) == 0
  rim_is_convex(mold.sections[a].peg, mold.sections[b].peg)
  rim_is_convex(mold.sections[b].peg, mold.sections[a].peg)
  corners_fall_short(mold.cake, mold.sections[a].corner, mold.sections[b].peg)
  corners_fall_short(mold.cake, mold.sections[b].corner, mold.sections[a].peg)
}

// The number of the edge that's this many steps clockwise from a corner.
pub spec fn stepped(corner: Int, steps: Int, count: Int) -> Int {
  if corner + steps < count { corner + steps } else { corner + steps - count }
}

// The cake's edges, beginning at one of its corners.
pub spec fn starting_at(corner: Int, cake: Cake) -> [Edge] {
  opaque

  require 0 <= corner < cake.edges.size
  claim result.size == cake.edges.size
  claim every steps, edge in result { edge == cake.edges[stepped(corner, steps, cake.edges.size)] }

  cake.edges[corner..] + cake.edges[..corner]
}

proof fn any_start_will_do(corner: Int, cake: Cake) {
  require 0 <= corner < cake.edges.size

  spec outline = starting_at(corner, cake)
  claim is_loop(outline) and never_touches_itself(outline) and is_clockwise(outline)

  prove every i, edge in cake.edges { outline[steps_around(corner, i, outline.size)] == edge }
  prove every arriving in cake.edges {
    every leaving in cake.edges {
      if turns_right_at_outermost(cake.edges, arriving, leaving) {
        outline.has(arriving)
          and outline.has(leaving)
          and turns_right_at_outermost(outline, arriving, leaving)
      }
    }
  }
}

pub proof fn section_is_sawn(mold: Mold, place: Int) {
  require 0 <= place < mold.sections.size, mold.span(place) < mold.cake.edges.size

  spec (outline, span) = (starting_at(mold.sections[place].corner, mold.cake), mold.span(place))
  spec first = seam(mold.cake, mold.sections[place])
  spec last = seam(mold.cake, mold.clockwise_neighbor(place))
  claim is_sawn(first, outline[..span], last, outline[span..])

  corner = mold.sections[place].corner
  next = mold.sections.find(mold.clockwise_neighbor(place)) else return
  any_start_will_do(corner, mold.cake)
  prove outline[..span] + outline[span..] == outline
  prove mold.sections[next].corner == stepped(corner, span, outline.size)
  seams_stay_apart(mold, min(place, next), max(place, next))
  prove gets_past(first, outline) and gets_past(last, outline) by {
    prove every steps, edge in outline { gets_past(first, [edge]) and gets_past(last, [edge]) } by {
      seam_gets_past(mold, place, stepped(corner, steps, outline.size))
      seam_gets_past(mold, next, stepped(corner, steps, outline.size))
    }
  }
}

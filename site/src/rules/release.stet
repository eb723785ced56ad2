// Whether a section releases when its turn comes, by the exact rules, and what's in its way if not.
import ./compass { Heading, heading_count, toward }
import ./geometry { Edge, Point }
import ./mold { Face, Mold }
import ./sweep { leads, runs_into, strikes_any }

// What lies in a section's path. `hooks` are its faces that would plow into the cake, and
// `blockers` are the places of the sections that it would run into.
pub data Outcome { hooks: List<Face>, blockers: List<Int> }

pub fn Outcome.is_released(self) -> Bool { @hooks.is_empty() and @blockers.is_empty() }

pub spec fn is_in_the_way(obstacles: [Edge], face: Face, direction: Point) -> Bool {
  opaque

  any obstacle in obstacles { runs_into(face.edge, obstacle, direction) }
}

// Nothing is in the way of any face of the section, anywhere along its path.
pub spec fn clears(mold: Mold, place: Int, obstacles: [Edge]) -> Bool {
  opaque

  every face in mold.faces(place) { not is_in_the_way(obstacles, face, mold.direction(place)) }
}

// Until one jams, the sections that come later in the order are the ones that are still in place.
pub spec fn clears_everything(mold: Mold, place: Int) -> Bool {
  clears(mold, place, mold.cake.edges)
    and every later in place + 1..mold.sections.size { clears(mold, place, mold.outline(later)) }
}

pub spec fn releases_first(mold: Mold, count: Int) -> Bool {
  every place in 0..count { clears_everything(mold, place) }
}

pub spec fn fails_first(mold: Mold, place: Int) -> Bool {
  0 <= place < mold.sections.size
    and releases_first(mold, place)
    and not clears_everything(mold, place)
}

// `jammed` has the places of the earlier sections that jammed, and so slid back.
pub fn is_in_place(other: Int, place: Int, jammed: [Int]) -> Bool {
  other > place or (other < place and jammed.has(other))
}

// The section's whole path clears the cake, and every section that's still in place.
pub spec fn gets_away(mold: Mold, place: Int, jammed: [Int]) -> Bool {
  clears_everything(mold, place) and every earlier in 0..place {
    if jammed.has(earlier) { clears(mold, place, mold.outline(earlier)) }
  }
}

fn striking_faces(mold: Mold, place: Int, obstacles: [Edge]) -> List<Face> {
  claim result.is_empty() == clears(mold, place, obstacles)
  claim every face in result { mold.faces(place).has(face) }
  claim every face in mold.faces(place) {
    result.has(face) == is_in_the_way(obstacles, face, mold.direction(place))
  }

  direction = mold.direction(place)
  striking = mold.faces(place).filter(face => strikes_any(face.edge, obstacles, direction))
  prove every face in mold.faces(place) {
    striking.has(face) == is_in_the_way(obstacles, face, direction)
  }

  prove if not striking.is_empty() {
    mold.faces(place).has(striking[0]) and is_in_the_way(obstacles, striking[0], direction)
  }

  striking
}

// What a section meets, once all those before it have gone, apart from any that jammed.
pub fn outcome(mold: Mold, place: Int, jammed: [Int] = []) -> Outcome {
  require 0 <= place < mold.sections.size
  claim result.is_released() == gets_away(mold, place, jammed)

  // The blame goes to the faces and the sections that are really at fault, and to no others.
  claim every hook in result.hooks { mold.faces(place).has(hook) }
  claim every face in mold.faces(place) {
    result.hooks.has(face) == is_in_the_way(mold.cake.edges, face, mold.direction(place))
  }

  claim every other in result.blockers { 0 <= other < mold.sections.size }
  claim every other in 0..mold.sections.size {
    result.blockers.has(other)
      == (is_in_place(other, place, jammed) and not clears(mold, place, mold.outline(other)))
  }

  var blockers = List<Int>()
  for next in 0..mold.sections.size {
    invariant every other in blockers { 0 <= other < next }
    invariant every other in 0..next {
      blockers.has(other)
        == (is_in_place(other, place, jammed) and not clears(mold, place, mold.outline(other)))
    }

    if not is_in_place(next, place, jammed) { continue }
    if not striking_faces(mold, place, mold.outline(next)).is_empty() { blockers.push(next) }
  }

  prove if not blockers.is_empty() { not clears(mold, place, mold.outline(blockers[0])) }
  Outcome { hooks: striking_faces(mold, place, mold.cake.edges), blockers }
}

// The place of the earliest section that doesn't release.
pub fn first_to_fail(mold: Mold) -> Int? {
  claim releases_first(mold, result else mold.sections.size)
  claim if result is some(place) { fails_first(mold, place) }

  for place in 0..mold.sections.size {
    if not outcome(mold, place).is_released() { return place }
  }

  none
}

pub fn comes_out_whole(mold: Mold) -> Bool {
  claim result == every place in 0..mold.sections.size { clears_everything(mold, place) }

  first_to_fail(mold) is none
}

// The directions that a section's carved surface permits. Its sawn faces may still catch on
// something.
pub fn fan(mold: Mold, place: Int) -> List<Heading> {
  require 0 <= place < mold.sections.size

  // A heading is left out just when a carved face would push into the pastry that lies against it.
  claim every heading: Heading {
    result.has(heading) == every edge in mold.carved(place) {
      not runs_into(mold.cake.edges[edge].reversed(), mold.cake.edges[edge], toward(heading))
    }
  }

  carved = mold.carved(place)
  List<Heading>.filled_by(heading_count, heading => heading).filter(heading => {
    carved.all(edge => not leads(mold.cake.edges[edge].reversed(), toward(heading)))
  })
}

// The carved faces that keep a section's arrow out of its fan.
pub fn catches(mold: Mold, place: Int) -> List<Edge> {
  require 0 <= place < mold.sections.size
  claim result.is_empty() == fan(mold, place).has(mold.sections[place].pull)
  claim every face in result {
    any edge in mold.carved(place) { face == mold.cake.edges[edge].reversed() }
  }

  claim every edge in mold.carved(place) {
    against = mold.cake.edges[edge]
    result.has(against.reversed())
      == runs_into(against.reversed(), against, toward(mold.sections[place].pull))
  }

  surface = mold.carved(place).map(edge => mold.cake.edges[edge].reversed())
  caught = surface.filter(face => leads(face, mold.direction(place)))
  prove every edge in mold.carved(place) { surface.has(mold.cake.edges[edge].reversed()) }
  prove caught.is_empty() == every edge in mold.carved(place) {
    not leads(mold.cake.edges[edge].reversed(), mold.direction(place))
  }

  caught
}

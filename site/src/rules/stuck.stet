// Which sections no order or arrows can release. That depends only on the seams.
import ./compass { Heading, nearest_first, toward }
import ./geometry { Edge, Point }
import ./mold { Mold, Wood }
import ./proofs/rearranging {
  brought_forward, can_leave, has_peeled, is_held, passes, peels_one_more, place_in, rest_are_stuck,
}
import ./release { releases_first }
import ./sweep { strikes_any }

// The molds differ only in their order and their arrows.
pub spec fn has_same_seams(a: Mold, b: Mold) -> Bool {
  a.cake == b.cake
    and a.sections.size == b.sections.size
    and has_seams_of(a, b)
    and has_seams_of(b, a)
}

pub spec fn has_seams_of(mold: Mold, other: Mold) -> Bool {
  every section in other.sections {
    any own in mold.sections {
      own.wood == section.wood and own.corner == section.corner and own.peg == section.peg
    }
  }
}

// Some order and arrows bring the cake out whole.
pub spec fn seams_will_do(mold: Mold) -> Bool {
  any other: Mold {
    has_same_seams(mold, other) and releases_first(other, other.sections.size)
  }
}

// Whatever the order and arrows, the section of this wood, or one before it, doesn't release.
pub spec fn is_stuck(wood: Wood, mold: Mold) -> Bool {
  opaque

  every other: Mold {
    every place, section in other.sections {
      if has_same_seams(mold, other) and section.wood == wood {
        not releases_first(other, place + 1)
      }
    }
  }
}

pub spec fn lists_the_stuck(places: [Int], mold: Mold) -> Bool {
  (every place in places { 0 <= place < mold.sections.size })
    and every place, section in mold.sections { places.has(place) == is_stuck(section.wood, mold) }
}

pub spec fn edges_stuck(mold: Mold) -> Int { edges_stuck_before(mold.sections.size, mold) }

pub spec fn edges_stuck_before(place: Int, mold: Mold) -> Int {
  require 0 <= place <= mold.sections.size
  decreases place
  claim result >= 0
  claim (result == 0)
    == every earlier in 0..place { not is_stuck(mold.sections[earlier].wood, mold) }

  if place == 0 { return 0 }
  own = if is_stuck(mold.sections[place - 1].wood, mold) { mold.span(place - 1) } else { 0 }
  edges_stuck_before(place - 1, mold) + own
}

// The places of the stuck sections, in order. Taking a section away never traps another, so any
// that can go next may as well, and those that are left at the end hold each other in.
pub fn stuck_places(mold: Mold) -> List<Int> {
  claim lists_the_stuck(result, mold)
  claim result.is_empty() == seams_will_do(mold)

  outlines = outlines_of(mold)
  var standing = places_from(mold, 0)

  // For the proof, `peeled` has those that have gone at the start of its order.
  spec var peeled = mold
  spec var gone = 0
  loop {
    // Those that have gone all release, in the order that they went.
    invariant has_peeled(peeled, gone, mold, standing)

    (free, heading) = first_free(mold, outlines, standing) else break
    rest = standing.filter(place => place != free)
    proof peels_one_more(peeled, gone, mold, standing, free, heading, rest)
    spec peeled = brought_forward(peeled, place_in(peeled, mold, free), gone, heading)
    spec gone += 1
    standing = rest
  }

  proof rest_are_stuck(peeled, gone, mold, standing)
  standing
}

// How many of the cake's edges are in stuck sections.
pub fn stuck_edge_count(mold: Mold) -> Int {
  claim result == edges_stuck(mold)

  stuck = stuck_places(mold)
  var count = 0
  for place in 0..mold.sections.size {
    if stuck.has(place) { count += mold.span(place) }
  }

  count
}

// The earliest section, from this place on, that some arrow would release here, and the smallest
// turn of its arrow that does so.
pub fn next_to_go(mold: Mold, place: Int) -> (Int, Heading)? {
  require 0 <= place < mold.sections.size
  claim if result is some((next, heading)) {
    standing = places_from(mold, place)
    place <= next
      and can_leave(mold, next, heading, standing)
      and (next == place) != is_held(mold, place, standing)
  }

  first_free(mold, outlines_of(mold), places_from(mold, place))
}

// The places of the sections that are standing when this one's turn comes.
pub fn places_from(mold: Mold, first: Int) -> List<Int> {
  require 0 <= first <= mold.sections.size
  claim never panics
  claim terminates
  claim every place in result { first <= place < mold.sections.size }
  claim every place in 0..mold.sections.size { result.has(place) == (place >= first) }
  claim every i, place in result { place == first + i }

  places = List.filled_by(mold.sections.size - first, i => first + i)
  prove every place in first..mold.sections.size { places[place - first] == place }
  places
}

fn first_free(mold: Mold, outlines: [List<Edge>], standing: [Int]) -> (Int, Heading)? {
  proved require are_outlines_of(outlines, mold)
  proved require every other in standing { 0 <= other < mold.sections.size }
  claim match result {
    some((free, heading)) => standing.has(free)
      and can_leave(mold, free, heading, standing)
      and (free == standing[0] or is_held(mold, standing[0], standing))
    none => every place in standing { is_held(mold, place, standing) }
  }

  for place in standing {
    if way_out(mold, outlines, place, standing) is some(heading) { return (place, heading) }
  }

  none
}

spec fn are_outlines_of(outlines: [List<Edge>], mold: Mold) -> Bool {
  outlines.size == mold.sections.size
    and every place, outline in outlines { outline == mold.outline(place) }
}

fn outlines_of(mold: Mold) -> List<List<Edge>> {
  claim are_outlines_of(result, mold)

  List.filled_by(mold.sections.size, place => mold.outline(place))
}

// The heading nearest to a section's arrow that takes it past the cake and the standing sections.
fn way_out(mold: Mold, outlines: [List<Edge>], place: Int, standing: [Int]) -> Heading? {
  proved require are_outlines_of(outlines, mold), 0 <= place < mold.sections.size
  proved require every other in standing { 0 <= other < mold.sections.size }
  claim if result is some(heading) { can_leave(mold, place, heading, standing) }
  claim (result is none) == is_held(mold, place, standing)

  nearest_first(mold.sections[place].pull).first_where(heading => {
    direction = toward(heading)
    slides_past(outlines[place], mold.cake.edges, direction)
      and standing.all(
        other => other == place or slides_past(outlines[place], outlines[other], direction)
      )
  })
}

fn slides_past(outline: [Edge], obstacles: [Edge], direction: Point) -> Bool {
  claim result == passes(outline, obstacles, direction)

  // An outline ends with its carved faces, which are the likeliest to catch.
  for face in reverse outline {
    if strikes_any(face, obstacles, direction) { return false }
  }

  true
}

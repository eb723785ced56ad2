// A section's outline depends only on the seams, so what it can slide past in one order, it can in
// any other.
import ../compass { Heading, toward }
import ../geometry { Edge, Point, steps_around }
import ../mold { Mold, woods_differ }
import ../release { clears, clears_everything, releases_first }
import ../sawing { came_from }
import ../stuck {
  edges_stuck, has_same_seams, is_stuck, lists_the_stuck, places_from, seams_will_do,
}
import ../sweep { runs_into }

pub spec fn passes(outline: [Edge], obstacles: [Edge], direction: Point) -> Bool {
  opaque

  every face in outline {
    every obstacle in obstacles { not runs_into(face, obstacle, direction) }
  }
}

// This heading takes a section past the cake, and past the others that are standing.
pub spec fn can_leave(mold: Mold, place: Int, heading: Heading, standing: [Int]) -> Bool {
  0 <= place < mold.sections.size
    and passes(mold.outline(place), mold.cake.edges, toward(heading))
    and every other in 0..mold.sections.size {
      other == place
        or not standing.has(other)
        or passes(mold.outline(place), mold.outline(other), toward(heading))
    }
}

pub spec fn is_held(mold: Mold, place: Int, standing: [Int]) -> Bool {
  every heading: Heading { not can_leave(mold, place, heading, standing) }
}

// Where the section at a place of one mold comes in another.
pub spec fn place_in(other: Mold, mold: Mold, place: Int) -> Int {
  require 0 <= place < mold.sections.size

  other.place_of(mold.sections[place].wood) else 0
}

proof fn finds_its_place(other: Mold, mold: Mold, place: Int) {
  require has_same_seams(mold, other), 0 <= place < mold.sections.size

  spec there = place_in(other, mold, place)
  claim 0 <= there < other.sections.size
  claim other.sections[there].wood == mold.sections[place].wood
  claim other.sections[there].corner == mold.sections[place].corner
  claim other.sections[there].peg == mold.sections[place].peg
  claim place_in(mold, other, there) == place
}

proof fn is_mutual(a: Mold, b: Mold) {
  claim has_same_seams(a, b) == has_same_seams(b, a)
  claim has_same_seams(a, a)
}

proof fn carries_over(a: Mold, b: Mold, c: Mold) {
  require has_same_seams(a, b), has_same_seams(b, c)
  claim has_same_seams(a, c)
}

proof fn span_is_no_longer(other: Mold, mold: Mold, place: Int) {
  require has_same_seams(mold, other), 0 <= place < mold.sections.size
  claim other.span(place_in(other, mold, place)) <= mold.span(place)
}

proof fn keeps_its_outline(other: Mold, mold: Mold, place: Int) {
  require has_same_seams(mold, other), 0 <= place < mold.sections.size
  claim other.outline(place_in(other, mold, place)) == mold.outline(place)

  there = place_in(other, mold, place)
  finds_its_place(other, mold, place)
  span_is_no_longer(mold, other, there)
  prove other.clockwise_neighbor(there).corner == mold.clockwise_neighbor(place).corner
  prove other.clockwise_neighbor(there).peg == mold.clockwise_neighbor(place).peg
  prove other.rim_steps(there) == mold.rim_steps(place)
  prove other.carved(there) == mold.carved(place)
  prove other.faces(there) == mold.faces(place)
}

proof fn clearing_is_passing(mold: Mold, place: Int, obstacles: [Edge]) {
  require 0 <= place < mold.sections.size
  claim clears(mold, place, obstacles)
    == passes(mold.outline(place), obstacles, mold.direction(place))
}

// If a section can get past some sections, it can get past any of them in another order.
proof fn leaves_in_any_order(
  other: Mold,
  other_standing: [Int],
  mold: Mold,
  standing: [Int],
  place: Int,
  heading: Heading,
) {
  require has_same_seams(mold, other), 0 <= place < mold.sections.size
  require can_leave(mold, place, heading, standing)
  require every there in other_standing {
    0 <= there < other.sections.size and standing.has(place_in(mold, other, there))
  }

  claim can_leave(other, place_in(other, mold, place), heading, other_standing)

  is_mutual(mold, other)
  keeps_its_outline(other, mold, place)
  prove every there in other_standing {
    there == place_in(other, mold, place)
      or passes(mold.outline(place), other.outline(there), toward(heading))
  }
}

proof fn releasing_is_leaving(mold: Mold, place: Int) {
  require 0 <= place < mold.sections.size
  claim clears_everything(mold, place)
    == can_leave(mold, place, mold.sections[place].pull, places_from(mold, place))

  clearing_is_passing(mold, place, mold.cake.edges)
  prove every later in place + 1..mold.sections.size {
    clears(mold, place, mold.outline(later))
      == passes(mold.outline(place), mold.outline(later), mold.direction(place))
  }
}

// A change further down the order makes no difference to the sections before it.
proof fn start_is_kept(other: Mold, mold: Mold, count: Int) {
  require has_same_seams(mold, other), 0 <= count <= mold.sections.size
  require every place in 0..count { other.sections[place] == mold.sections[place] }
  require releases_first(mold, count)
  claim releases_first(other, count)

  prove every place in 0..count { clears_everything(other, place) } by {
    same_ones_remain(other, mold, place)
    releasing_is_leaving(mold, place)
    leaves_in_any_order(
      other,
      places_from(other, place),
      mold,
      places_from(mold, place),
      place,
      mold.sections[place].pull,
    )
  }
}

proof fn same_ones_remain(other: Mold, mold: Mold, count: Int) {
  require has_same_seams(mold, other), 0 <= count <= mold.sections.size
  require every place in 0..count { other.sections[place] == mold.sections[place] }
  claim every there in places_from(other, count) {
    places_from(mold, count).has(place_in(mold, other, there))
  }

  is_mutual(mold, other)
}

proof fn reordering_keeps_seams(mold: Mold, from: Int, to: Int) {
  require 0 <= from < mold.sections.size, 0 <= to < mold.sections.size
  claim has_same_seams(mold, sawing.reorder(mold, from, to))

  prove every i, section in mold.sections {
    sawing.reorder(mold, from, to).sections[came_from(i, to, from)] == section
  }
}

// A section that could leave at some place can still do so once it has been moved there.
pub proof fn moving_up_helps(mold: Mold, from: Int, to: Int, heading: Heading) {
  require 0 <= to <= from < mold.sections.size, releases_first(mold, to)
  require can_leave(mold, from, heading, places_from(mold, to))

  spec moved = sawing.reorder(mold, from, to)
  claim has_same_seams(mold, moved) and releases_first(moved, to)
  claim can_leave(moved, to, heading, places_from(moved, to))

  reordering_keeps_seams(mold, from, to)
  start_is_kept(moved, mold, to)
  finds_its_place(moved, mold, from)
  leaves_in_any_order(moved, places_from(moved, to), mold, places_from(mold, to), from, heading)
}

pub proof fn aiming_releases(mold: Mold, place: Int, heading: Heading) {
  require 0 <= place < mold.sections.size, releases_first(mold, place)
  require can_leave(mold, place, heading, places_from(mold, place))

  spec aimed = sawing.aim(mold, place, heading)
  claim has_same_seams(mold, aimed) and releases_first(aimed, place + 1)

  start_is_kept(aimed, mold, place)
  leaves_in_any_order(
    aimed,
    places_from(aimed, place),
    mold,
    places_from(mold, place),
    place,
    heading,
  )
  releasing_is_leaving(aimed, place)
}

pub spec fn brought_forward(mold: Mold, from: Int, to: Int, heading: Heading) -> Mold {
  require 0 <= to <= from < mold.sections.size

  sawing.aim(sawing.reorder(mold, from, to), to, heading)
}

// The first `gone` sections of `peeled` release, and they're just those that aren't standing.
pub spec fn has_peeled(peeled: Mold, gone: Int, mold: Mold, standing: [Int]) -> Bool {
  has_same_seams(mold, peeled)
    and 0 <= gone <= peeled.sections.size
    and releases_first(peeled, gone)
    and (every place in standing { 0 <= place < mold.sections.size })
    and every place in 0..mold.sections.size {
      standing.has(place) == (place_in(peeled, mold, place) >= gone)
    }
}

pub proof fn peels_one_more(
  peeled: Mold,
  gone: Int,
  mold: Mold,
  standing: [Int],
  free: Int,
  heading: Heading,
  rest: [Int],
) {
  require has_peeled(peeled, gone, mold, standing)
  require standing.has(free), can_leave(mold, free, heading, standing)
  require every place in rest { standing.has(place) }
  require every place in standing { rest.has(place) == (place != free) }

  spec from = place_in(peeled, mold, free)
  claim gone <= from < peeled.sections.size
  claim has_peeled(brought_forward(peeled, from, gone, heading), gone + 1, mold, rest)

  is_mutual(mold, peeled)
  finds_its_place(peeled, mold, free)
  prove every there in places_from(peeled, gone) {
    standing.has(place_in(mold, peeled, there))
  } by {
    finds_its_place(mold, peeled, there)
  }

  leaves_in_any_order(peeled, places_from(peeled, gone), mold, standing, free, heading)
  moved = sawing.reorder(peeled, from, gone)
  next = sawing.aim(moved, gone, heading)
  moving_up_helps(peeled, from, gone, heading)
  aiming_releases(moved, gone, heading)
  carries_over(mold, moved, next)
  prove every place in 0..mold.sections.size {
    rest.has(place) == (place_in(next, mold, place) > gone)
  } by {
    finds_its_place(next, mold, place)
    finds_its_place(peeled, mold, place)
    woods_differ(
      peeled,
      came_from(place_in(next, mold, place), from, gone),
      place_in(peeled, mold, place),
    )
  }
}

// Whichever of the held sections comes first in an order is stopped, by the cake or by the others.
proof fn held_never_go(other: Mold, count: Int, mold: Mold, held: [Int]) {
  require has_same_seams(mold, other),
    0 <= count <= other.sections.size,
    releases_first(other, count)
  require every place in held {
    0 <= place < mold.sections.size and is_held(mold, place, held)
  }

  decreases count
  claim every place in held { place_in(other, mold, place) >= count }

  if count == 0 { return }
  there = count - 1
  held_never_go(other, there, mold, held)

  releasing_is_leaving(other, there)
  leaves_in_any_order(
    mold,
    held,
    other,
    places_from(other, there),
    there,
    other.sections[there].pull,
  )
  prove not held.has(place_in(mold, other, there))
}

proof fn held_is_stuck(mold: Mold, held: [Int], place: Int) {
  require every it in held { 0 <= it < mold.sections.size and is_held(mold, it, held) }
  require held.has(place)
  claim is_stuck(mold.sections[place].wood, mold) and not seams_will_do(mold)

  prove every other: Mold {
    if has_same_seams(mold, other) { not releases_first(other, other.sections.size) }
  } by {
    finds_its_place(other, mold, place)
    if releases_first(other, other.sections.size) {
      held_never_go(other, other.sections.size, mold, held)
    }
  }

  prove every other: Mold {
    every there, section in other.sections {
      if has_same_seams(mold, other) and section.wood == mold.sections[place].wood {
        not releases_first(other, there + 1)
      }
    }
  } by {
    if releases_first(other, there + 1) { held_never_go(other, there + 1, mold, held) }
  }
}

pub proof fn rest_are_stuck(peeled: Mold, gone: Int, mold: Mold, standing: [Int]) {
  require has_peeled(peeled, gone, mold, standing)
  require every place in standing { is_held(mold, place, standing) }
  claim lists_the_stuck(standing, mold)
  claim standing.is_empty() == seams_will_do(mold)

  prove every place, section in mold.sections {
    standing.has(place) == is_stuck(section.wood, mold)
  } by {
    finds_its_place(peeled, mold, place)
  }

  if standing.is_empty() {
    finds_its_place(mold, peeled, peeled.sections.size - 1)
    prove gone == peeled.sections.size
  } else {
    held_is_stuck(mold, standing, standing[0])
  }
}

pub proof fn no_edge_is_stuck_if_seams_do(mold: Mold) {
  claim edges_stuck(mold) >= 0
  claim if seams_will_do(mold) { edges_stuck(mold) == 0 }

  prove every other: Mold {
    every place, section in mold.sections {
      if has_same_seams(mold, other) and releases_first(other, other.sections.size) {
        not is_stuck(section.wood, mold)
      }
    }
  } by {
    prove releases_first(other, place_in(other, mold, place) + 1)
  }
}

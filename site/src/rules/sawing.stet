// The changes that a player can make to a mold. Those that move a seam give none if it would cross
// the cake or another seam.
import ./cake { Cake }
import ./compass { Heading, nearest_first, nearest_heading }
import ./geometry { block_radius }
import ./mold { Mold, Section, Wood, order_and_arrows_are_free }
import ./vector { Vector }

// A mold that hasn't been split yet. Some corner can always be reached, such as the outermost.
pub fn solid(cake: Cake) -> Mold {
  for corner in 0..cake.edges.size {
    section = Section { wood: :pear, corner, peg: 0, pull: 18 }
    if with_natural_seam(cake, [section], 0) is some(mold) { return mold }
  }

  panic("no seam reaches this cake")
}

// Splits a section in two at a corner. The new one goes last, and both halves point outward.
pub fn saw(mold: Mold, corner: Int) -> Mold? {
  wood = try Wood.all.first_where(wood => mold.place_of(wood) is none)
  sections = mold.sections + [Section { wood, corner, peg: 0, pull: 0 }]
  sawn = try with_natural_seam(mold.cake, sections, mold.sections.size)
  aim_outward(aim_outward(sawn, mold.owner(corner)), mold.sections.size)
}

// Saws a section as near to the middle of its carved surface as a seam can reach.
pub fn halve(mold: Mold, place: Int) -> Mold? {
  edges = mold.carved(place)
  for i in List.filled_by(edges.size, i => i).sorted_by(i => (2 * i - edges.size).abs()) {
    if saw(mold, edges[i]) is some(sawn) { return sawn }
  }

  none
}

// Takes a section's seam away, so that its wood joins the section before it. The last seam stays.
pub fn join(mold: Mold, place: Int) -> Mold? {
  var sections = copy mold.sections
  sections.remove(place)
  Mold.of(mold.cake, sections)
}

// Moves a seam's inner end to another corner.
pub fn slide(mold: Mold, place: Int, corner: Int) -> Mold? {
  if corner == mold.sections[place].corner { return mold }
  var sections = copy mold.sections
  sections[place].corner = corner
  with_natural_seam(mold.cake, sections, place)
}

// Slides a seam to the next corner that it can reach, clockwise for a `step` of 1, or back for -1.
pub fn slide_onward(mold: Mold, place: Int, step: Int) -> Mold? {
  count = mold.cake.edges.size
  for distance in 1..count {
    corner = (mold.sections[place].corner + step * distance).floor_mod(count)
    if mold.sections.any(section => section.corner == corner) { break }
    if slide(mold, place, corner) is some(slid) { return slid }
  }

  none
}

// Moves a seam's outer end to another peg.
pub fn swing(mold: Mold, place: Int, peg: Heading) -> Mold? {
  var sections = copy mold.sections
  sections[place].peg = peg
  Mold.of(mold.cake, sections)
}

pub fn aim(mold: Mold, place: Int, pull: Heading) -> Mold {
  require 0 <= place < mold.sections.size
  claim never panics
  claim terminates
  claim result.cake == mold.cake and result.sections.size == mold.sections.size
  claim every i, section in mold.sections {
    result.sections[i] == if i == place { Section { ..section, pull } } else { section }
  }

  var sections = copy mold.sections
  sections[place].pull = pull
  proof order_and_arrows_are_free(mold, sections, range_list(0, sections.size))
  Mold.of(mold.cake, sections) else panic("aiming moves no seam")
}

// Where the section that's now at a place was, before one was moved.
pub spec fn came_from(place: Int, from: Int, to: Int) -> Int {
  if place == to { return from }
  if to < place <= from { place - 1 } else if from <= place < to { place + 1 } else { place }
}

pub fn reorder(mold: Mold, from: Int, to: Int) -> Mold {
  require 0 <= from < mold.sections.size, 0 <= to < mold.sections.size
  claim never panics
  claim terminates
  claim result.cake == mold.cake and result.sections.size == mold.sections.size
  claim every i, section in result.sections { section == mold.sections[came_from(i, from, to)] }

  var sections = copy mold.sections
  section = sections.remove(from)
  sections.insert(to, section)
  proof order_and_arrows_are_free(
    mold,
    sections,
    range_list(0, sections.size).map(place => came_from(place, from, to)),
  )
  Mold.of(mold.cake, sections) else panic("reordering moves no seam")
}

fn aim_outward(mold: Mold, place: Int) -> Mold { aim(mold, place, mold.outward(place)) }

fn with_natural_seam(cake: Cake, sections: [Section], place: Int) -> Mold? {
  with_clear_seam(cake, sections, place, natural_peg(cake, sections[place].corner))
}

// Gives one section the clear peg that's nearest to the one that's wanted.
pub fn with_clear_seam(cake: Cake, sections: [Section], place: Int, wanted: Heading) -> Mold? {
  var tried = sections.list()
  for peg in nearest_first(wanted) {
    tried[place].peg = peg
    if Mold.of(cake, tried) is some(mold) { return mold }
  }

  none
}

// Where a seam reaches the rim if it halves the angle of the wood at its corner.
fn natural_peg(cake: Cake, corner: Int) -> Heading {
  arriving = cake.edges[(corner - 1).floor_mod(cake.edges.size)]
  here = Vector.of(arriving.to)
  along =
    (here - Vector.of(arriving.from)).unit() + (Vector.of(cake.edges[corner].to) - here).unit()
  peg_ahead(here, Vector { x: along.y, y: -along.x })
}

// The peg nearest to where a line from inside the block comes out.
pub fn peg_ahead(from: Vector, direction: Vector) -> Heading {
  (step, radius) = (direction.unit(), F64(block_radius))
  nearest_to_middle = from - step * from.dot(step)
  exit =
    nearest_to_middle + step * (radius * radius - nearest_to_middle.dot(nearest_to_middle)).sqrt()
  nearest_heading(exit.x, exit.y)
}

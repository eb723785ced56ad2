// A mold is the wood around a cake, sawn into sections. Each section has one seam of its own, and
// runs clockwise from there to the next seam. An unsplit mold is one section, with one seam.
import json { Json }
import ./cake { Cake }
import ./compass { Heading, heading_count, toward }
import ./geometry {
  Edge, Fractions, Point, finds_every_touch, is_common_point, is_loop, next_around, steps_around,
}

part proofs/mold

// Each section is a different wood, which is how the page names it.
pub type Wood =
  | pear
  | cherry
  | walnut
  | maple
  | jujube
  | elm
  | teak
  | birch
  | plum
  | oak
  | yew
  | ash

pub Wood is Json

// The seam runs straight from a corner of the cake to a peg on the rim. The pull is where the
// section's arrow points.
pub data Section { wood: Wood, corner: Int, peg: Heading, pull: Heading }
pub Section is Json

// The sections are in the order that they come away.
pub type Mold { pub readonly cake: Cake, pub readonly sections: List<Section> }
  claim are_distinct(@sections, @cake.edges.size)
  claim are_seams_clear(@cake, @sections)

// No two sections share a wood.
pub proof fn has_no_more_sections_than_woods(mold: Mold) {
  claim 1 <= mold.sections.size <= Wood.all.size

  pigeonhole_in_range(mold.sections, section => Int(section.wood), 0, Wood.all.size)
}

pub proof fn seams_never_meet(mold: Mold, earlier: Int, later: Int, at: Fractions) {
  require 0 <= earlier < later < mold.sections.size

  spec (a, b) = (seam(mold.cake, mold.sections[earlier]), seam(mold.cake, mold.sections[later]))
  claim not is_common_point(a, b, at)

  finds_every_touch(a, b, at)
}

// A seam has no point in common with any edge of the cake but the two at its corner.
pub proof fn seams_miss_cake(mold: Mold, place: Int, edge: Int, at: Fractions) {
  require 0 <= place < mold.sections.size, 0 <= edge < mold.cake.edges.size

  spec (side, line) = (mold.cake.edges[edge], seam(mold.cake, mold.sections[place]))
  claim if is_common_point(side, line, at) { line.from == side.from or line.from == side.to }

  corner = mold.sections[place].corner
  prove misses_cake(mold.cake, corner, line)
  finds_every_touch(side, line, at)
}

// This is the only way to make a mold, or to change one.
pub fn Mold.of(cake: Cake, sections: [Section]) -> Mold? {
  claim never panics
  claim (result is not none)
    == (are_distinct(sections, cake.edges.size) and are_seams_clear(cake, sections))
  claim if result is some(mold) { mold.cake == cake and mold.sections == sections }

  if not (are_distinct(sections, cake.edges.size) and are_seams_clear(cake, sections)) {
    return none
  }

  Mold { cake: copy cake, sections }
}

fn are_distinct(sections: [Section], corner_count: Int) -> Bool {
  claim result
    == (not sections.is_empty()
      and (every section in sections { 0 <= section.corner < corner_count })
      and every later in 0..sections.size {
        every earlier in 0..later {
          sections[earlier].corner != sections[later].corner
            and sections[earlier].wood != sections[later].wood
        }
      })

  not sections.is_empty()
    and sections.all(section => 0 <= section.corner < corner_count)
    and sections.size.all_below(later => later.all_below(earlier => {
      sections[earlier].corner != sections[later].corner
        and sections[earlier].wood != sections[later].wood
    }))
}

// No seam touches another, and each touches the cake only at its own corner.
fn are_seams_clear(cake: Cake, sections: [Section]) -> Bool {
  proved require every section in sections { 0 <= section.corner < cake.edges.size }
  claim never panics
  claim terminates
  claim result == every later in 0..sections.size {
    misses_cake(cake, sections[later].corner, seam(cake, sections[later]))
      and every earlier in 0..later {
        not seam(cake, sections[earlier]).touches(seam(cake, sections[later]))
      }
  }

  for later, section in sections {
    line = seam(cake, section)
    if not misses_cake(cake, section.corner, line) { return false }
    if sections[..later].any(earlier => seam(cake, earlier).touches(line)) { return false }
  }

  true
}

pub fn seam(cake: Cake, section: Section) -> Edge {
  Edge { from: cake.corner(section.corner), to: toward(section.peg) }
}

fn misses_cake(cake: Cake, corner: Int, line: Edge) -> Bool {
  cake.edges.size.all_below(i => {
    i == corner or next_around(i, cake.edges.size) == corner or not cake.edges[i].touches(line)
  })
}

// How many of the cake's edges a section has.
pub fn Mold.span(self, place: Int) -> Int {
  require 0 <= place < @sections.size
  claim 1 <= result <= @cake.edges.size
  claim every other in 0..@sections.size {
    other == place or result <= @steps_between(place, other)
  }

  claim result == @cake.edges.size
    or any other in 0..@sections.size { result == @steps_between(place, other) }

  var span = @cake.edges.size
  for other in 0..@sections.size {
    if other != place { span = min(span, @steps_between(place, other)) }
  }

  span
}

fn Mold.steps_between(self, from: Int, to: Int) -> Int {
  steps_around(@sections[from].corner, @sections[to].corner, @cake.edges.size)
}

// The numbers of the cake's edges that are carved into a section, clockwise.
pub fn Mold.carved(self, place: Int) -> List<Int> {
  require 0 <= place < @sections.size
  claim result.size == @span(place)
  claim every i, edge in result {
    0 <= edge < @cake.edges.size
      and steps_around(@sections[place].corner, edge, @cake.edges.size) == i
  }

  claim every edge in 0..@cake.edges.size {
    result.has(edge)
      == (steps_around(@sections[place].corner, edge, @cake.edges.size) < @span(place))
  }

  (first, count, span) = (@sections[place].corner, @cake.edges.size, @span(place))
  edges = List.filled_by(span, i => if first + i < count { first + i } else { first + i - count })
  prove every edge in 0..count {
    if steps_around(first, edge, count) < span { edges[steps_around(first, edge, count)] == edge }
  }

  edges
}

// The place of the section that has this edge.
pub fn Mold.owner(self, edge: Int) -> Int {
  require 0 <= edge < @cake.edges.size
  claim 0 <= result < @sections.size

  // Every edge of the cake belongs to exactly one section.
  claim every place in 0..@sections.size { @carved(place).has(edge) == (place == result) }

  @sections.find_min_by(section => steps_around(section.corner, edge, @cake.edges.size))
    else panic("a mold has a section")
}

// The section whose seam ends this one.
pub fn Mold.clockwise_neighbor(self, place: Int) -> Section {
  require 0 <= place < @sections.size
  claim @sections.has(result)
  claim result.corner == (@sections[place].corner + @span(place)) % @cake.edges.size
  claim (result == @sections[place]) == (@sections.size == 1)

  @sections[@owner((@sections[place].corner + @span(place)) % @cake.edges.size)]
}

// How many pegs of the rim a section takes up.
pub fn Mold.rim_steps(self, place: Int) -> Int {
  if @sections.size == 1 { return heading_count }
  steps_around(@sections[place].peg, @clockwise_neighbor(place).peg, heading_count)
}

// The peg in the middle of a section's rim.
pub fn Mold.outward(self, place: Int) -> Heading {
  compass.turned(@sections[place].peg, @rim_steps(place) / 2)
}

// The stretch of the rim from a peg to the next.
spec fn rim_after(peg: Heading) -> Edge {
  Edge { from: toward(peg), to: toward(next_around(peg, heading_count)) }
}

// A section has the rim from its own peg up to its neighbor's, or all of it if it's alone.
spec fn Mold.has_rim_after(self, place: Int, peg: Heading) -> Bool {
  (first, last) = (@sections[place].peg, @clockwise_neighbor(place).peg)
  @sections.size == 1
    or steps_around(first, peg, heading_count) < steps_around(first, last, heading_count)
}

// One edge of a section's outline. A carved one lies against the cake's edge of that number.
pub data Face { edge: Edge, kind: FaceKind }
pub type FaceKind = carved(Int) | sawn | rim

// A section's whole outline, clockwise: out along its seam, round the rim, in along its neighbor's
// seam, and back along the cake.
pub fn Mold.faces(self, place: Int) -> List<Face> {
  require 0 <= place < @sections.size
  claim never panics
  claim terminates
  claim result.size <= heading_count + 2 + @cake.edges.size

  // The outline has no hole that anything could slip through.
  claim is_loop(result.map(face => face.edge))

  // It has every one of the section's faces.
  claim every i in @carved(place) {
    result.has(Face { edge: @cake.edges[i].reversed(), kind: :carved(i) })
  }

  claim result.has(Face { edge: seam(@cake, @sections[place]), kind: :sawn })
  claim result.has(Face { edge: seam(@cake, @clockwise_neighbor(place)).reversed(), kind: :sawn })
  claim every peg: Heading {
    if @has_rim_after(place, peg) { result.has(Face { edge: rim_after(peg), kind: :rim }) }
  }

  // It has no others.
  claim every face in result {
    match face.kind {
      :carved(i) => @carved(place).has(i) and face.edge == @cake.edges[i].reversed()
      :sawn => face.edge == seam(@cake, @sections[place])
        or face.edge == seam(@cake, @clockwise_neighbor(place)).reversed()
      :rim => any peg: Heading { @has_rim_after(place, peg) and face.edge == rim_after(peg) }
    }
  }

  (own, next) = (seam(@cake, @sections[place]), seam(@cake, @clockwise_neighbor(place)))
  (rim, carved) = (@rim_faces(place), @carved_faces(place))
  [Face { edge: own, kind: :sawn }] + rim + [Face { edge: next.reversed(), kind: :sawn }] + carved
}

spec fn leads_from(faces: [Face], from: Point, to: Point) -> Bool {
  if faces.is_empty() { return from == to }
  faces[0].edge.from == from
    and faces[faces.size - 1].edge.to == to
    and every i in 1..faces.size { faces[i - 1].edge.to == faces[i].edge.from }
}

fn Mold.rim_faces(self, place: Int) -> List<Face> {
  require 0 <= place < @sections.size
  claim never panics
  claim terminates
  claim result.size <= heading_count
  claim leads_from(result, toward(@sections[place].peg), toward(@clockwise_neighbor(place).peg))
  claim every peg: Heading {
    if @has_rim_after(place, peg) { result.has(Face { edge: rim_after(peg), kind: :rim }) }
  }

  claim every face in result {
    face.kind == :rim
      and any peg: Heading { @has_rim_after(place, peg) and face.edge == rim_after(peg) }
  }

  first_peg = @sections[place].peg
  faces = List.filled_by(@rim_steps(place), i => {
    (from, to) = (compass.turned(first_peg, i), compass.turned(first_peg, i + 1))
    Face { edge: Edge { from: toward(from), to: toward(to) }, kind: :rim }
  })

  prove every i, face in faces {
    face.edge == rim_after(compass.turned(first_peg, i))
      and @has_rim_after(place, compass.turned(first_peg, i))
  }

  prove every peg: Heading {
    if @has_rim_after(place, peg) {
      faces[steps_around(first_peg, peg, heading_count)].edge == rim_after(peg)
    }
  }

  faces
}

fn Mold.carved_faces(self, place: Int) -> List<Face> {
  require 0 <= place < @sections.size
  claim never panics
  claim terminates
  claim result.size <= @cake.edges.size
  claim leads_from(
    result,
    @cake.corner(@clockwise_neighbor(place).corner),
    @cake.corner(@sections[place].corner),
  )
  claim every i in @carved(place) {
    result.has(Face { edge: @cake.edges[i].reversed(), kind: :carved(i) })
  }

  claim every face in result {
    face.kind is :carved(i) and @carved(place).has(i) and face.edge == @cake.edges[i].reversed()
  }

  @carved(place).reversed().map(i => Face { edge: @cake.edges[i].reversed(), kind: :carved(i) })
}

pub fn Mold.outline(self, place: Int) -> List<Edge> {
  require 0 <= place < @sections.size
  claim every face in @faces(place) { result.has(face.edge) }
  claim every edge in result {
    any face in @faces(place) { face.edge == edge }
  }

  @faces(place).map(face => face.edge)
}

// The way that a section slides, as the point of the rim that its pull is toward.
pub fn Mold.direction(self, place: Int) -> Point { toward(@sections[place].pull) }

pub fn Mold.place_of(self, wood: Wood) -> Int? {
  @sections.find_where(section => section.wood == wood)
}

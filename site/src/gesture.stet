// What pressing and dragging on the board does to a mold. A gesture works on its own copy, so
// there's nothing to undo if it's interrupted.
import ./layout { arrow_tip, distance_to, fan_radius, hub, is_inside, nearest_corner }
import ./rules/compass { nearest_heading, toward }
import ./rules/mold { Mold }
import ./rules/release { fan }
import ./rules/sawing
import ./rules/vector { Vector }

// How near a press has to be to a handle, and how far it has to move to become a drag.
const reach = 85.0
const slop = 30.0

// What can be taken hold of. Apart from a bare corner, each is part of the section at that place.
pub type Grip =
  | bare_corner(Int)
  | seam_corner(Int)
  | seam_peg(Int)
  | arrow(Int)
  | fan(Int)
  | wood(Int)

pub fn grip_at(mold: Mold, at: Vector) -> Grip? {
  if handles(mold).min_by(((_, spot)) => (spot - at).length()) is some((grip, spot)) {
    if (spot - at).length() <= reach { return grip }
  }

  places = List.filled_by(mold.sections.size, place => place)
  nearest = try places.min_by(place => (hub(mold, place) - at).length())
  if (hub(mold, nearest) - at).length() <= fan_radius { return :fan(nearest) }
  :wood(try places.first_where(place => is_inside(mold.outline(place), at)))
}

fn handles(mold: Mold) -> List<(Grip, Vector)> {
  var found = List<(Grip, Vector)>()
  for place, section in mold.sections {
    found.push((:arrow(place), arrow_tip(mold, place)))
    found.push((:seam_peg(place), Vector.of(toward(section.peg))))
  }

  for corner, point in mold.cake.corners() {
    seam = mold.sections.find_where(section => section.corner == corner)
    grip: Grip = if seam is some(place) { :seam_corner(place) } else { :bare_corner(corner) }
    found.push((grip, Vector.of(point)))
  }

  found
}

pub type Gesture {
  before: Mold,
  grip: Grip,
  start: Vector,
  has_moved: Bool = false,
  pub readonly mold: Mold,
  // The place of the section that's being worked on.
  pub readonly place: Int,
}

// It's none if the grip is a corner that can't be sawn.
pub fn Gesture.begin(before: Mold, grip: Grip, start: Vector) -> Gesture? {
  match grip {
    :bare_corner(corner) => {
      Gesture {
        before,
        grip,
        start,
        mold: try sawing.saw(before, corner),
        place: before.sections.size,
      }
    }
    :seam_corner(place) | :seam_peg(place) | :arrow(place) | :fan(place) | :wood(place) => {
      Gesture { before, grip, start, mold: before, place }
    }
  }
}

pub fn Gesture.drag_to(edit self, at: Vector) {
  if (at - @start).length() > slop { @has_moved = true }
  if not @has_moved { return }

  // Where a seam can't follow the pointer, it waits at the last place that was clear.
  @mold = match @grip {
    :bare_corner(_) | :seam_corner(_) => @with_seam_toward(at) else @mold
    :seam_peg(_) => sawing.swing(@mold, @place, nearest_heading(at.x, at.y)) else @mold
    :arrow(_) | :fan(_) => @aimed_along(at - hub(@mold, @place))
    :wood(_) => @aimed_along(at - @start)
  }
}

// The mold once the pointer is let go. A tap takes a seam away, or aims along a fan's rib.
pub fn Gesture.finish(self) -> Mold {
  if @has_moved { return @mold }
  match @grip {
    :seam_corner(_) => sawing.join(@mold, @place) else @mold
    :fan(_) => {
      aimed = @aimed_along(@start - hub(@mold, @place))
      if fan(aimed, @place).has(aimed.sections[@place].pull) { aimed } else { @mold }
    }
    else => @mold
  }
}

// A line that's too short has no clear direction, so it leaves the arrow alone.
fn Gesture.aimed_along(self, line: Vector) -> Mold {
  if line.length() < 2.0 * slop { return @mold }
  sawing.aim(@mold, @place, nearest_heading(line.x, line.y))
}

// Near the cake, the seam slides from corner to corner. Out in the wood, it points at the pointer.
fn Gesture.with_seam_toward(self, at: Vector) -> Mold? {
  (cake, corner) = (@mold.cake, @mold.sections[@place].corner)
  if not is_inside(cake.edges, at) and cake.edges.all(edge => distance_to(edge, at) > reach) {
    from = Vector.of(cake.corner(corner))
    return sawing.swing(@mold, @place, sawing.peg_ahead(from, at - from))
  }

  nearest = try nearest_corner(cake.corners(), at)
  if @grip is :bare_corner(_) {
    sawing.saw(@before, nearest)
  } else {
    sawing.slide(@mold, @place, nearest)
  }
}

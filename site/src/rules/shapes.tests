// Small shapes that the rules' tests share.
import random
import ./cake { Cake, Flaw }
import ./compass { nearest_first, toward }
import ./geometry { Edge, Point }
import ./mold { Mold, Section, Wood }
import ./release { outcome }
import ./sawing
import ./sweep { lane }

pub fn at(x: Int, y: Int) -> Point { Point { x, y } }

pub fn edge(x1: Int, y1: Int, x2: Int, y2: Int) -> Edge {
  Edge { from: at(x1, y1), to: at(x2, y2) }
}

pub fn points(pairs: [(Int, Int)]) -> List<Point> { pairs.map(((x, y)) => at(x, y)) }

// Its edges are the top, the right, the bottom and the left.
pub fn square() -> Cake {
  Cake(points([(-300, -300), (300, -300), (300, 300), (-300, 300)]))
}

// A square with a slot down into its top. Edges 1, 2 and 3 are the slot's left wall, floor and
// right wall.
pub fn cup() -> Cake {
  Cake(points([
    (-300, -300), (-100, -300), (-100, 100), (100, 100), (100, -300), (300, -300), (300, 300),
    (-300, 300),
  ]))
}

// Each row is a section's corner, peg and pull.
pub fn sections(rows: [(Int, Int, Int)]) -> List<Section> {
  List.filled_by(rows.size, i => Section {
    wood: Wood.all[i],
    corner: rows[i].0,
    peg: rows[i].1,
    pull: rows[i].2,
  })
}

pub fn mold_of(cake: Cake, rows: [(Int, Int, Int)]) -> Mold {
  Mold.of(cake, sections(rows)) else panic("these seams aren't clear")
}

// A jagged cake on a coarse grid, so that its edges often line up with each other and with a pull.
pub fn random_cake(seed: u32) -> Cake {
  var rng = random.new(seed)
  loop {
    var corners =
      List.filled_by(3 + rng.below(10), _ => at(rng.below(7) * 150 - 450, rng.below(7) * 150 - 450))
    for _ in 0..40 {
      return Cake(corners) catch flaw {
        // Reversing the stretch between two edges that cross untangles them.
        if flaw is :crossing(a, b) { corners[a + 1..b + 1].reverse() }
        continue
      }
    }
  }
}

// A letter C. The narrower its mouth, the likelier that it needs more sections than its shape alone
// demands, or can't be freed.
pub fn random_crescent(seed: u32) -> Cake {
  var rng = random.new(seed)
  (count, mouth, hollow) = (5 + rng.below(6), F64(25 + rng.below(35)), F64(28 + rng.below(20)))
  angles = List.filled_by(count, i => mouth + (360.0 - 2.0 * mouth) * F64(i) / F64(count - 1))
  back = angles.map(angle => on_circle(60.0, angle))
  Cake(back + angles.reversed().map(angle => on_circle(hollow, angle))) catch _ {
    panic("a crescent never touches itself")
  }
}

// The radius is in steps of the studio's grid.
fn on_circle(radius: F64, degrees: F64) -> Point {
  (x, y) = (radius * degrees.to_radians().cos(), radius * degrees.to_radians().sin())
  at(x.round().to_int_clamped() * 10, y.round().to_int_clamped() * 10)
}

// Seams and pulls of every kind, with about half of the pulls on an axis or a diagonal.
pub fn random_mold(seed: u32) -> Mold {
  var rng = random.new(seed)
  var mold = sawing.solid(random_cake(seed))
  for _ in 0..rng.below(9) {
    mold = sawing.saw(mold, rng.below(mold.cake.edges.size)) else mold
  }

  for place in 0..mold.sections.size {
    mold = sawing.swing(mold, place, rng.below(72)) else mold
    if rng.below(2) == 0 { mold = sawing.aim(mold, place, rng.below(8) * 9) }
  }

  mold
}

// The same seams with any pulls at all, which tear and jam far more often.
pub fn random_aim(take mold: Mold, seed: u32) -> Mold {
  var rng = random.new(Int(seed) + 1)
  for place in 0..mold.sections.size { mold = sawing.aim(mold, place, rng.below(72)) }
  mold
}

pub fn spiral() -> Cake {
  Cake(points([
    (-400, -400), (400, -400), (400, 400), (-200, 400), (-200, -100), (100, -100), (100, 0),
    (-100, 0), (-100, 300), (300, 300), (300, -300), (-400, -300),
  ]))
}

// An L, with a corner halfway along the top of its foot.
pub fn boot() -> Cake {
  Cake(points([
    (-300, -400), (-100, -400), (-100, 100), (100, 100), (400, 100), (400, 300), (-300, 300),
  ]))
}

// A cake with a needle, in a mold whose last section clips a fiftieth of a unit off its tip.
pub fn clipping_mold() -> Mold {
  needle = Cake(points([
    (-300, 100), (0, 0), (300, 0), (630, -100), (40, -110), (640, -100), (600, 300), (-300, 300),
  ]))
  mold_of(needle, [(4, 70, 17), (1, 54, 54), (6, 22, 45), (0, 52, 4)])
}

// A mold with a section whose path takes in the very tip of a needle and no more of it, and the two
// edges that meet at that tip. A player could make any of these.
pub fn random_clipping(seed: u32) -> (Mold, Edge, Edge) {
  var rng = random.new(seed)
  loop {
    (peg, heading) = (rng.below(72), rng.below(72))
    direction = toward(heading)
    tip = tip_beside(toward(peg), direction) else continue
    for _ in 0..100 {
      cake = with_needle(random_cake(u32(rng.below(1_000_000))), tip, edit rng) else continue
      edge = cake.edges.find_where(each => each.to == tip) else panic("the tip is a corner")
      (arriving, leaving) = (cake.edges[edge], cake.edges[edge + 1])
      if lane(arriving.from, direction) < lane(toward(peg), direction) { continue }

      var mold = sawing.solid(cake)
      for corner in 0..cake.edges.size { mold = sawing.saw(mold, corner) else mold }
      place = rng.below(mold.sections.size)
      mold = sawing.aim(sawing.swing(mold, place, peg) else continue, place, heading)
      if mold.outline(place)
          .any(face => lane(face.from, direction) > lane(toward(peg), direction)) {
        continue
      }

      turn = mold.sections.size - 1 - rng.below(2)
      mold = unjammed(sawing.reorder(mold, place, turn), turn) else continue
      return (mold, arriving, leaving)
    }
  }
}

// Aims the first few sections so that they get away, though they may tear the cake as they go.
fn unjammed(take mold: Mold, count: Int) -> Mold? {
  for place in 0..count {
    heading = try nearest_first(mold.outward(place)).first_where(each => {
      outcome(sawing.aim(mold, place, each), place).blockers.is_empty()
    })

    mold = sawing.aim(mold, place, heading)
  }

  mold
}

// A point of the studio's grid that a peg passes within 0.003 of, with the point on its left.
fn tip_beside(peg: Point, direction: Point) -> Point? {
  if direction.x == 0 or peg.x * direction.x + peg.y * direction.y >= 0 { return none }
  for x in -700..=700 by 10 {
    y = (F64(lane(peg, direction) + direction.y * x) / F64(direction.x * 10)).round()
        .to_int_clamped()
      * 10
    if y.abs() <= 700 and 0 < lane(peg, direction) - lane(at(x, y), direction) <= 3 {
      return at(x, y)
    }
  }

  none
}

fn with_needle(cake: Cake, tip: Point, edit rng: random.Rng) -> Cake? {
  var corners = cake.corners()
  root = rng.below(corners.size)
  beside = at(corners[root].x + rng.below(3) * 10 - 10, corners[root].y + rng.below(3) * 10 - 10)
  if (Edge { from: corners[root], to: tip }).side(beside) <= 0 { return none }
  corners.insert(root + 1, tip)
  corners.insert(root + 2, beside)
  needled = Cake(corners) catch _ { return none }
  if needled.corners() == corners { needled } else { none }
}

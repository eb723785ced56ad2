import ./geometry { double_area }
import ./model { Crumb, Touch }
import ./mold { FaceKind }
import ./release { comes_out_whole }
import ./shapes { boot, cup, mold_of, random_aim, random_mold, random_clipping, square }

// Each face that tore something, with the area that it took.
fn torn(pull: Pull) -> List<(FaceKind, Int)> {
  pull.tears.map(
    tear => (tear.face.kind, tear.pieces.sum(piece => piece.area()).round().to_int_clamped())
  )
}

test "a solid mold carries off the whole cake" {
  opened = open(mold_of(square(), [(0, 63, 18)]))
  expect torn(opened.pulls[0]) == [(:carved(3), 600 * 600)]
  expect opened.share_lost() == 1.0
}

test "the face that reaches the pastry first gets the blame for it" {
  // The left side pushes the left arm and the base. The slot's right wall pushes the right arm.
  opened = open(mold_of(cup(), [(0, 63, 18)]))
  expect torn(opened.pulls[0]) == [(:carved(7), 200 * 400 + 600 * 200), (:carved(3), 200 * 400)]
}

test "a section isn't blamed for pastry that another has already taken" {
  // The left side goes out through the whole cake, and then the bottom goes up through thin air.
  opened = open(mold_of(square(), [(1, 9, 18), (0, 63, 0), (3, 54, 18), (2, 27, 0)]))
  expect torn(opened.pulls[2]) == [(:carved(3), 600 * 600)]
  expect opened.pulls[3] == Pull { is_released: false, tears: [], jam: none }
}

test "a section can tear the cake on its way to a jam" {
  // The plug goes sideways through the right arm, and stops at the wood beyond it.
  opened = open(mold_of(cup(), [(4, 0, 9), (1, 68, 18), (5, 18, 54)]))
  expect opened.pulls.size == 3
  expect torn(opened.pulls[1]) == [(:carved(3), 200 * 400)]
  expect opened.pulls[1].jam is some(jam) and jam.against == 2 and jam.gap == 200.0

  // That wood then goes left, through the gap where the arm was and into the base, as far as the
  // plug.
  expect torn(opened.pulls[2]) == [(:carved(5), 200 * 200)]
  expect opened.pulls[2].jam is some(jam) and jam.against == 1 and jam.gap == 200.0
}

test "a sawn face tears only when it arrives" {
  // The section on the boot's toe slides off to the left, and meets the leg 200 further on.
  opened = open(mold_of(boot(), [(4, 18, 36), (0, 64, 0), (3, 2, 54)]))
  expect opened.pulls[2].tears is [tear] and tear.face.kind == :sawn and tear.gap == 200.0
}

test "a section that's wedged doesn't move, and harms nothing" {
  opened = open(mold_of(square(), [(0, 71, 0), (1, 1, 36)]))
  expect opened.pulls.size == 2 and opened.share_lost() == 0.0
  expect opened.pulls[0].jam is some(jam) and jam.against == 1 and jam.gap < 0.000001
}

test "jams that tear nothing don't cut the cake into more pieces to draw" (seed: u32) {
  mold = random_aim(random_mold(seed), seed)
  opened = open(mold)
  if opened.pulls.any(pull => not pull.tears.is_empty()) { return }
  expect opened.remains == pieces_of(mold.cake)
}

test "no pastry is made or lost, and a tear is in the path of the face that's blamed" (seed: u32) {
  mold = random_mold(seed)
  opened = open(mold)
  var area = opened.remains.sum(piece => piece.area())
  for place, pull in opened.pulls {
    for tear in pull.tears {
      expect outcome(mold, place).hooks.has(tear.face) and tear.gap.is_finite()
      for piece in tear.pieces {
        area += piece.area()
        expect sweeps_over(tear.face.edge, Vector.of(mold.pull(place)), piece.middle())
      }
    }
  }

  expect area.is_near(F64(double_area(mold.cake.corners())) / 2.0, 0.01)
}

fn sweeps_over(face: Edge, pull: Vector, point: Vector) -> Bool {
  (from, to) = (Vector.of(face.from), Vector.of(face.to))
  pull.cross(point - from) > 0.0
    and pull.cross(point - to) < 0.0
    and (to - from).cross(point - from) < 0.0
}

test "nothing is left in the path of a section that has gone" (seed: u32) {
  mold = random_mold(seed)
  opened = open(mold)
  for place, pull in opened.pulls {
    if pull.jam is not none { continue }
    for face in mold.outline(place) {
      expect not opened.remains.any(
        piece => sweeps_over(face, Vector.of(mold.pull(place)), piece.middle())
      )
    }
  }
}

test "an opening shows a mishap just when the rules find one" (seed: u32) {
  mold = random_mold(seed)
  is_uneventful = open(mold).pulls.all(pull => pull.tears.is_empty() and pull.jam is none)
  expect is_uneventful == comes_out_whole(mold)
}

test "a jam is blamed on the nearest section, though a further one comes earlier in the order" {
  // The top is pulled down and to the right. It's against the side already, and far from the
  // bottom.
  mold = mold_of(square(), [(0, 68, 28), (2, 27, 36), (1, 9, 18)])
  expect outcome(mold, 0).blockers == [1, 2]
  expect open(mold).pulls[0].jam is some(jam) and jam.against == 2 and jam.gap == 0.0
}

test "a section that jammed is still in the way, and one that got away isn't" {
  // The top leans on the right side, which is then pulled up along the cake, into the top.
  rest = [(1, 9, 0), (2, 27, 36), (3, 45, 54)]
  blocked = open(mold_of(square(), [(0, 63, 18)] + rest)).pulls
  expect blocked.map(pull => pull.jam?.against) == [1, 0, none, none]
  expect blocked.map(pull => pull.is_released) == [false, false, true, true]
  expect open(mold_of(square(), [(0, 63, 0)] + rest)).pulls.all(pull => pull.is_released)
}

test "each section jams where the model's does, against the same edge" (seed: u32) {
  for mold in [random_mold(seed), random_aim(random_mold(seed), seed)] {
    pulls = open(mold).pulls
    expect pulls.size == mold.sections.size

    // A section stays in the mold until it has been pulled with no wood in its way.
    var has_gone = List.filled(mold.sections.size, false)
    for place in 0..mold.sections.size {
      gaps = List.filled_by(mold.sections.size, other => {
        if other == place or has_gone[other] { return List<Touch>() }
        model.touches(mold.outline(place), mold.outline(other), mold.pull(place))
      })

      nearest = gaps.flat_map(found => found.map(touch => touch.gap)).min() else {
        hits_cake =
          not model.touches(mold.outline(place), mold.cake.edges, mold.pull(place)).is_empty()
        expect pulls[place].jam is none and pulls[place].is_released == not hits_cake
        has_gone[place] = true
        continue
      }

      jam = pulls[place].jam else panic("section {place} went through another")
      expect not pulls[place].is_released and jam.gap.is_near(nearest, 0.00001)
      expect gaps[jam.against].any(
        touch => touch.obstacle == jam.obstacle and touch.gap.is_near(nearest, 0.00001)
      )

      // If the section is leaning on a seam that it shares, that's the edge to show.
      is_shared = gaps
        .flat_map(found => found.map(touch => touch.obstacle.reversed()))
        .any(edge => mold.outline(place).has(edge) and sweep.leads(edge, mold.pull(place)))
      expect is_shared == mold.outline(place).has(jam.obstacle.reversed())
    }
  }
}

test "a face that comes second to the pastry takes none of it, even if it's first in the outline" {
  // Going left, the right side pushes the right arm and the base, and the slot's left wall pushes
  // the left arm.
  opened = open(mold_of(cup(), [(0, 63, 54)]))
  expect torn(opened.pulls[0]) == [(:carved(5), 200 * 400 + 600 * 200), (:carved(1), 200 * 400)]
}

// Where a crumb ends up: torn off by this face of the section at this place, or left in the cake.
type Fate = taken(Int, Edge) | spared

fn model_fate(crumb: Crumb, mold: Mold, pulls: [Pull]) -> Fate {
  for place, pull in pulls {
    (face, distance) =
      model.first_to_reach(crumb, mold.outline(place), mold.pull(place)) else continue
    if distance < (pull.jam?.gap else F64.infinity()) { return :taken(place, face) }
  }

  :spared
}

fn fates_shown(crumb: Crumb, opened: Opening) -> List<Fate> {
  var fates = opened.remains.filter(piece => holds(piece, crumb)).map(_ => Fate.spared)
  for place, pull in opened.pulls {
    for tear in pull.tears {
      for piece in tear.pieces {
        if holds(piece, crumb) { fates.push(:taken(place, tear.face.edge)) }
      }
    }
  }

  fates
}

fn holds(piece: Piece, crumb: Crumb) -> Bool {
  piece.corners.size.all_below(i => {
    (from, to) = (piece.corners[i], piece.corners[(i + 1) % piece.corners.size])
    (to - from).cross(Vector { x: crumb.x, y: crumb.y } - from) > -0.0000001
  })
}

test "each crumb goes to the first face that reaches it, or else stays in the cake" (seed: u32) {
  for mold in [random_mold(seed), random_aim(random_mold(seed), seed)] {
    opened = open(mold)
    for crumb in model.crumbs_in(mold.cake.edges) {
      expect fates_shown(crumb, opened) == [model_fate(crumb, mold, opened.pulls)]
    }
  }
}

test "the tip of a needle goes to the face that clips it, however little that takes" (seed: u32) {
  (mold, arriving, leaving) = random_clipping(seed)
  tip = Vector.of(arriving.to)
  inward = (Vector.of(arriving.from) - tip).unit() + (Vector.of(leaving.to) - tip).unit()
  crumb = Crumb { x: tip.x + inward.x * 0.0001, y: tip.y + inward.y * 0.0001 }

  pulls = open(mold).pulls
  if model_fate(crumb, mold, pulls) is :taken(place, face) {
    expect pulls[place].tears.any(tear => {
      tear.face.edge == face and tear.pieces.any(piece => piece.corners.has(tip))
    })
  }
}

test "a face is only blamed for pastry that it took, and never for a rounding error" (seed: u32) {
  for mold in [random_aim(random_mold(seed), seed), random_mold(seed), random_clipping(seed).0] {
    pulls = open(mold).pulls
    for place, pull in pulls {
      for tear in pull.tears {
        for piece in tear.pieces {
          crumb = Crumb { x: piece.middle().x, y: piece.middle().y }
          expect model_fate(crumb, mold, pulls) == :taken(place, tear.face.edge)
        }
      }
    }
  }
}

test "the first tear begins when the section first touches the cake" (seed: u32) {
  for mold in [random_mold(seed), random_aim(random_mold(seed), seed)] {
    pulls = open(mold).pulls
    place = pulls.find_where(pull => not pull.tears.is_empty()) else continue
    touches = model.touches(mold.outline(place), mold.cake.edges, mold.pull(place))
    expected = touches.map(touch => touch.gap).min() else panic("nothing was in the way")
    expect (pulls[place].tears.map(tear => tear.gap).min() else -1.0).is_near(expected, 0.00001)
  }
}

test "a graze is blamed on the face that touches the cake first" (seed: u32) {
  mold = random_aim(random_mold(seed), seed)
  for place in 0..mold.sections.size {
    touches = model.touches(mold.outline(place), mold.cake.edges, mold.pull(place))
    expected = touches.map(touch => touch.gap).min() else continue
    expect graze(mold, place, outcome(mold, place).hooks).gap.is_near(expected, 0.00001)
  }
}

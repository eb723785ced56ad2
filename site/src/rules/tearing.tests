// Which face takes which pastry, in whole openings.
import ./geometry { double_area }
import ./model { Crumb }
import ./mold { FaceKind, Mold }
import ./opening { Opening, Turn, open }
import ./pastry { pieces_of }
import ./release { outcome }
import ./shapes {
  boot, clipping_mold, cup, mold_of, random_aim, random_clipping, random_mold, square,
}

// Each face that tore something, with the area that it took.
fn torn(turn: Turn) -> List<(FaceKind, Int)> {
  turn.tears.map(
    tear => (tear.face.kind, tear.pieces.sum(piece => piece.area()).round().to_int_clamped())
  )
}

test "a solid mold carries off the whole cake" {
  opened = open(mold_of(square(), [(0, 63, 18)]))
  expect torn(opened.turns[0]) == [(:carved(3), 600 * 600)]
  expect opened.share_lost() == 1.0
}

test "the face that reaches the pastry first gets the blame for it" {
  // The left side pushes the left arm and the base. The slot's right wall pushes the right arm.
  opened = open(mold_of(cup(), [(0, 63, 18)]))
  expect torn(opened.turns[0]) == [(:carved(7), 200 * 400 + 600 * 200), (:carved(3), 200 * 400)]
}

test "a face that comes second to the pastry takes none of it, even if it's first in the outline" {
  // Going left, the right side pushes the right arm and the base, and the slot's left wall pushes
  // the left arm.
  opened = open(mold_of(cup(), [(0, 63, 54)]))
  expect torn(opened.turns[0]) == [(:carved(5), 200 * 400 + 600 * 200), (:carved(1), 200 * 400)]
}

test "a section isn't blamed for pastry that another has already taken" {
  // The left side goes out through the whole cake, and then the bottom goes up through thin air.
  opened = open(mold_of(square(), [(1, 9, 18), (0, 63, 0), (3, 54, 18), (2, 27, 0)]))
  expect torn(opened.turns[2]) == [(:carved(3), 600 * 600)]
  expect opened.turns[3] == Turn { is_released: false, tears: [], jam: none }
}

test "a section can tear the cake on its way to a jam" {
  // The plug goes sideways through the right arm, and stops at the wood beyond it.
  opened = open(mold_of(cup(), [(4, 0, 9), (1, 68, 18), (5, 18, 54)]))
  expect opened.turns.size == 3
  expect torn(opened.turns[1]) == [(:carved(3), 200 * 400)]
  expect opened.turns[1].jam is some(jam) and jam.against == 2 and jam.gap == 200.0

  // That wood then goes left, through the gap where the arm was and into the base, as far as the
  // plug.
  expect torn(opened.turns[2]) == [(:carved(5), 200 * 200)]
  expect opened.turns[2].jam is some(jam) and jam.against == 1 and jam.gap == 200.0
}

test "a sawn face tears only when it arrives" {
  // The section on the boot's toe slides off to the left, and meets the leg 200 further on.
  opened = open(mold_of(boot(), [(4, 18, 36), (0, 64, 0), (3, 2, 54)]))
  expect opened.turns[2].tears is [tear] and tear.face.kind == :sawn and tear.gap == 200.0
}

test "jams that tear nothing don't cut the cake into more pieces to draw" (seed: u32) {
  mold = random_aim(random_mold(seed), seed)
  opened = open(mold)
  if opened.turns.any(turn => not turn.tears.is_empty()) { return }
  expect opened.remains == pieces_of(mold.cake)
}

test "no pastry is made or lost, and a tear is in the path of the face that's blamed" (seed: u32) {
  mold = random_mold(seed)
  opened = open(mold)
  var area = opened.remains.sum(piece => piece.area())
  for place, turn in opened.turns {
    for tear in turn.tears {
      expect outcome(mold, place).hooks.has(tear.face) and tear.gap.is_finite()
      for piece in tear.pieces {
        area += piece.area()
        expect sweeps_over(tear.face.edge, Vector.of(mold.direction(place)), piece.middle())
      }
    }
  }

  expect area.is_near(F64(double_area(mold.cake.corners())) / 2.0, 0.01)
}

fn sweeps_over(face: Edge, direction: Vector, point: Vector) -> Bool {
  (from, to) = (Vector.of(face.from), Vector.of(face.to))
  direction.cross(point - from) > 0.0
    and direction.cross(point - to) < 0.0
    and (to - from).cross(point - from) < 0.0
}

test "nothing is left in the path of a section that has gone" (seed: u32) {
  mold = random_mold(seed)
  opened = open(mold)
  for place, turn in opened.turns {
    if turn.jam is not none { continue }
    for face in mold.outline(place) {
      expect not opened.remains.any(
        piece => sweeps_over(face, Vector.of(mold.direction(place)), piece.middle())
      )
    }
  }
}

// Where a crumb ends up: torn off by this face of the section at this place, or left in the cake.
type Fate = taken(Int, Edge) | spared

fn model_fate(crumb: Crumb, mold: Mold, turns: [Turn]) -> Fate {
  for place, turn in turns {
    (face, distance) =
      model.first_to_reach(crumb, mold.outline(place), mold.direction(place)) else continue
    if distance < (turn.jam?.gap else F64.infinity()) { return :taken(place, face) }
  }

  :spared
}

fn fates_shown(crumb: Crumb, opened: Opening) -> List<Fate> {
  var fates = opened.remains.filter(piece => holds(piece, crumb)).map(_ => Fate.spared)
  for place, turn in opened.turns {
    for tear in turn.tears {
      for piece in tear.pieces {
        if holds(piece, crumb) { fates.push(:taken(place, tear.face.edge)) }
      }
    }
  }

  fates
}

fn holds(piece: Piece, crumb: Crumb) -> Bool {
  piece.corners.size.all_below(i => {
    (from, to) = (piece.corners[i], piece.corners[(i + 1) % piece.corners.size])
    (to - from).cross(Vector { x: crumb.x, y: crumb.y } - from) > -0.0000001
  })
}

test "each crumb goes to the first face that reaches it, or else stays in the cake" (seed: u32) {
  for mold in [random_mold(seed), random_aim(random_mold(seed), seed)] {
    opened = open(mold)
    for crumb in model.crumbs_in(mold.cake.edges) {
      expect fates_shown(crumb, opened) == [model_fate(crumb, mold, opened.turns)]
    }
  }
}

test "a tear that's too small to draw still has a piece, so it isn't a graze" {
  opened = open(clipping_mold())
  expect opened.turns[3].tears is [tear] and not tear.pieces.is_empty()
  expect torn(opened.turns[3]) == [(:sawn, 0)]
}

test "the tip of a needle goes to the face that clips it, however little that takes" (seed: u32) {
  (mold, arriving, leaving) = random_clipping(seed)
  tip = Vector.of(arriving.to)
  inward = (Vector.of(arriving.from) - tip).unit() + (Vector.of(leaving.to) - tip).unit()
  crumb = Crumb { x: tip.x + inward.x * 0.0001, y: tip.y + inward.y * 0.0001 }

  turns = open(mold).turns
  if model_fate(crumb, mold, turns) is :taken(place, face) {
    expect turns[place].tears.any(tear => {
      tear.face.edge == face and tear.pieces.any(piece => piece.corners.has(tip))
    })
  }
}

test "a face is only blamed for pastry that it took, and never for a rounding error" (seed: u32) {
  for mold in [random_aim(random_mold(seed), seed), random_mold(seed), random_clipping(seed).0] {
    turns = open(mold).turns
    for place, turn in turns {
      for tear in turn.tears {
        for piece in tear.pieces {
          crumb = Crumb { x: piece.middle().x, y: piece.middle().y }
          expect model_fate(crumb, mold, turns) == :taken(place, tear.face.edge)
        }
      }
    }
  }
}

test "the first tear begins when the section first touches the cake" (seed: u32) {
  for mold in [random_mold(seed), random_aim(random_mold(seed), seed)] {
    turns = open(mold).turns
    place = turns.find_where(turn => not turn.tears.is_empty()) else continue
    touches = model.touches(mold.outline(place), mold.cake.edges, mold.direction(place))
    expected = touches.map(touch => touch.gap).min() else panic("nothing was in the way")
    expect (turns[place].tears.map(tear => tear.gap).min() else -1.0).is_near(expected, 0.00001)
  }
}

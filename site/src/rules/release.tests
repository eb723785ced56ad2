import ./mold { FaceKind }
import ./shapes { boot, cup, mold_of, random_mold, square }

fn hooks(outcome: Outcome) -> List<FaceKind> { outcome.hooks.map(face => face.kind) }

test "a fan is a half circle for one edge, and narrows with each edge that's added" {
  halves = mold_of(square(), [(0, 63, 0), (2, 27, 0)])
  expect fan(halves, 0) == List.filled_by(19, h => h)

  lid = mold_of(square(), [(1, 9, 0), (2, 27, 0)])
  expect fan(lid, 0) == List.filled_by(37, h => h)
  expect fan(lid, 1) == [54]
  expect fan(mold_of(square(), [(0, 63, 0)]), 0) == []
}

test "two halves release a square" {
  halves = mold_of(square(), [(0, 63, 9), (2, 27, 45)])
  expect comes_out_whole(halves)
}

test "a plug slides out of a slot with parallel walls, and five degrees off it hooks one wall" {
  expect outcome(mold_of(cup(), [(1, 68, 0), (4, 4, 36)]), 0).is_released()
  expect hooks(outcome(mold_of(cup(), [(1, 68, 1), (4, 4, 36)]), 0)) == [:carved(3)]
  expect hooks(outcome(mold_of(cup(), [(1, 68, 71), (4, 4, 36)]), 0)) == [:carved(1)]
}

test "a dovetail jams until its neighbors have gone" {
  [top, right, bottom, left] = [(0, 71, 0), (1, 1, 16), (2, 27, 36), (3, 45, 56)]
  early = mold_of(square(), [bottom, top, right, left])
  expect outcome(early, 0).is_released()
  expect outcome(early, 1) == Outcome { hooks: [], blockers: [2, 3] }
  expect not comes_out_whole(early)
  expect comes_out_whole(mold_of(square(), [bottom, right, left, top]))
}

test "a pull that's in the fan can still tear something further along" {
  // The section on the toe of the boot slides off to the left, and through the leg.
  mold = mold_of(boot(), [(4, 18, 36), (0, 64, 0), (3, 2, 56)])
  expect fan(mold, 2).has(56)
  expect hooks(outcome(mold, 2)) == [:sawn]
}

// A plain model, which knows nothing of fronts and backs. It looks along one line between each two
// corners, finds the stretches that are inside each shape, and asks whether one is ahead of
// another.
fn model_collides(moving: [Edge], fixed: [Edge], direction: Point) -> Bool {
  var lanes =
    (moving + fixed).map(edge => direction.y * edge.from.x - direction.x * edge.from.y).sorted()
  lanes.dedup()
  for i in 1..lanes.size {
    line = F64(lanes[i - 1] + lanes[i]) / 2.0
    rearmost = crossings(moving, direction, line).min() else continue
    foremost = crossings(fixed, direction, line).max() else continue
    if foremost > rearmost + 0.001 { return true }
  }

  false
}

fn crossings(outline: [Edge], direction: Point, line: F64) -> List<F64> {
  outline.filter_map(edge => {
    [from, to] = [edge.from, edge.to].map(p => F64(direction.y * p.x - direction.x * p.y) - line)
      else return none
    [near, far] =
      [edge.from, edge.to].map(p => F64(direction.x * p.x + direction.y * p.y)) else return none
    if from * to < 0.0 { some(near + (far - near) * from / (from - to)) } else { none }
  })
}

test "a section is stopped just when its area would pass over another's" (seed: u32) {
  mold = random_mold(seed)
  for place in 0..mold.sections.size {
    (outline, direction, found) = (mold.outline(place), mold.direction(place), outcome(mold, place))
    expect found.hooks.is_empty() == not model_collides(outline, mold.cake.edges, direction)
    for later in place + 1..mold.sections.size {
      expect found.blockers.has(later) == model_collides(outline, mold.outline(later), direction)
    }

    if found.is_released() { expect fan(mold, place).has(mold.sections[place].pull) }
  }
}

import ./mold { Wood }
import ./release { outcome }
import ./sawing
import ./shapes { cup, mold_of, random_aim, random_mold, square }

test "a solid mold is stuck, and two halves aren't, however they're aimed" {
  expect stuck_places(sawing.solid(square())) == [0]
  expect stuck_edge_count(sawing.solid(square())) == 4
  expect stuck_places(mold_of(square(), [(0, 63, 45), (2, 27, 9)])) == []
}

test "a section is stuck behind one that is, though it would clear the cake" {
  // The plug in the cup's slot can only go up. It's wedged if its seams lean in over it.
  expect stuck_places(mold_of(cup(), [(1, 68, 0), (4, 4, 36)])) == [1]
  expect stuck_places(mold_of(cup(), [(1, 71, 0), (4, 1, 36)])) == [0, 1]
  expect stuck_edge_count(mold_of(cup(), [(1, 68, 0), (4, 4, 36)])) == 5
}

test "a dovetail isn't stuck, since its neighbors can go first" {
  mold = mold_of(square(), [(2, 27, 36), (0, 71, 0), (1, 1, 16), (3, 45, 56)])
  expect stuck_places(mold) == []
  expect next_to_go(mold, 1) == some((2, 16))
}

// A slow model, from the words "whatever the order and arrows". It tries every order, with every
// arrow at every turn, and notes each section that's ever released.
fn note_released(mold: Mold, place: Int, edit released: Set<Wood>) {
  for candidate in place..mold.sections.size {
    moved = sawing.reorder(mold, candidate, place)
    if 72.any_below(it => outcome(sawing.aim(moved, place, it), place).is_released()) {
      released.add(moved.sections[place].wood)
      note_released(moved, place + 1, edit released)
    }
  }
}

test "a section is stuck just when no order or arrows release it" (seed: u32) {
  var mold = random_aim(random_mold(seed), seed)
  while mold.sections.size > 4 {
    mold = sawing.join(mold, 4) else panic("there are other seams")
  }

  var released = Set<Wood>()
  note_released(mold, 0, edit released)
  expect stuck_places(mold).map(place => mold.sections[place].wood)
    == mold.sections.map(section => section.wood).filter(wood => not released.has(wood))
}

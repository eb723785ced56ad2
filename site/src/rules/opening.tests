import ./model { Touch }
import ./release { comes_out_whole }
import ./shapes { mold_of, random_aim, random_mold, square }

test "a section that's wedged doesn't move, and harms nothing" {
  opened = open(mold_of(square(), [(0, 71, 0), (1, 1, 36)]))
  expect opened.turns.size == 2 and opened.share_lost() == 0.0
  expect opened.turns[0].jam is some(jam) and jam.against == 1 and jam.gap < 0.000001
}

test "an opening shows a mishap just when the rules find one" (seed: u32) {
  mold = random_mold(seed)
  is_uneventful = open(mold).turns.all(turn => turn.tears.is_empty() and turn.jam is none)
  expect is_uneventful == comes_out_whole(mold)
}

test "a jam is blamed on the nearest section, though a further one comes earlier in the order" {
  // The top is pulled down and to the right. It's against the side already, and far from the
  // bottom.
  mold = mold_of(square(), [(0, 68, 28), (2, 27, 36), (1, 9, 18)])
  expect outcome(mold, 0).blockers == [1, 2]
  expect open(mold).turns[0].jam is some(jam) and jam.against == 2 and jam.gap == 0.0
}

test "a section that jammed is still in the way, and one that got away isn't" {
  // The top leans on the right side, which is then pulled up along the cake, into the top.
  rest = [(1, 9, 0), (2, 27, 36), (3, 45, 54)]
  blocked = open(mold_of(square(), [(0, 63, 18)] + rest)).turns
  expect blocked.map(turn => turn.jam?.against) == [1, 0, none, none]
  expect blocked.map(turn => turn.is_released) == [false, false, true, true]
  expect open(mold_of(square(), [(0, 63, 0)] + rest)).turns.all(turn => turn.is_released)
}

test "each section jams where the model's does, against the same edge" (seed: u32) {
  for mold in [random_mold(seed), random_aim(random_mold(seed), seed)] {
    turns = open(mold).turns
    expect turns.size == mold.sections.size

    // A section stays in the mold until it has been pulled with no wood in its way.
    var has_gone = List.filled(mold.sections.size, false)
    for place in 0..mold.sections.size {
      gaps = List.filled_by(mold.sections.size, other => {
        if other == place or has_gone[other] { return List<Touch>() }
        model.touches(mold.outline(place), mold.outline(other), mold.direction(place))
      })

      nearest = gaps.flat_map(found => found.map(touch => touch.gap)).min() else {
        hits_cake =
          not model.touches(mold.outline(place), mold.cake.edges, mold.direction(place)).is_empty()
        expect turns[place].jam is none and turns[place].is_released == not hits_cake
        has_gone[place] = true
        continue
      }

      jam = turns[place].jam else panic("section {place} went through another")
      expect not turns[place].is_released and jam.gap.is_near(nearest, 0.00001)
      expect gaps[jam.against].any(
        touch => touch.obstacle == jam.obstacle and touch.gap.is_near(nearest, 0.00001)
      )

      // If the section is leaning on a seam that it shares, that's the edge to show.
      is_shared = gaps
        .flat_map(found => found.map(touch => touch.obstacle.reversed()))
        .any(edge => mold.outline(place).has(edge) and sweep.leads(edge, mold.direction(place)))
      expect is_shared == mold.outline(place).has(jam.obstacle.reversed())
    }
  }
}

// No opening is known to reach `graze`, so this calls it directly.
test "a graze is blamed on the face that touches the cake first" (seed: u32) {
  mold = random_aim(random_mold(seed), seed)
  for place in 0..mold.sections.size {
    touches = model.touches(mold.outline(place), mold.cake.edges, mold.direction(place))
    expected = touches.map(touch => touch.gap).min() else continue
    expect graze(mold, place, outcome(mold, place).hooks).gap.is_near(expected, 0.00001)
  }
}

import ./release
import ./shapes { cup, random_cake, random_mold, spiral, square }

test "a square takes two sections, and so does a cup whose slot has parallel walls" {
  expect Survey(square()).fewest_sections() == 2
  expect Survey(cup()).fewest_sections() == 2
  expect Survey(cup()).trapped_edges() == []
}

test "the inside of a spiral is trapped" {
  expect Survey(spiral()).fewest_sections() is none
  expect Survey(spiral()).trapped_edges() == [5, 6, 7, 8, 9]
}

// This tries every set of corners.
test "no way of dividing the edges takes fewer sections" (seed: u32) {
  survey = Survey(random_cake(seed))
  count = survey.ways_out.size
  if count > 9 { return }

  var best: Int? = none
  for set in 1..1 << count {
    corners = List.filled_by(count, i => i).filter(i => ((set >> i) & 1) == 1)
    is_possible = corners.size.all_below(i => {
      end = corners.get(i + 1) else (corners[0] + count)
      edges = List.filled_by(end - corners[i], step => (corners[i] + step) % count)
      not survey.shared_ways_out(edges).is_empty()
    })

    if is_possible { best = min(corners.size, best else count) }
  }

  expect survey.fewest_sections() == best
}

test "a section that doesn't tear is pulled along a way out for each of its edges" (seed: u32) {
  mold = random_mold(seed)
  survey = Survey(mold.cake)
  for place, section in mold.sections {
    if release.outcome(mold, place).hooks.is_empty() {
      expect survey.shared_ways_out(mold.carved(place)).has(section.pull)
    }
  }
}

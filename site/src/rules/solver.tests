import ./shapes { cup, points, random_cake, spiral }

test "a cup is solved with two sections, and a spiral isn't solved" {
  expect solve(cup())?.sections.size == 2
  expect solve(spiral()) is none
}

test "a thin triangle is solved with two sections" {
  expect solve(Cake(points([(-450, 0), (300, 450), (0, 300)])))?.sections.size == 2
}

test "a solution has the fewest sections" (seed: u32) {
  cake = random_cake(seed)
  mold = solve(cake) else return
  expect mold.cake == cake and mold.sections.size == Survey(cake).fewest_sections()
}

// The search gives up on about one such cake in a thousand, which may truly need more sections.
test "each of hundreds of random cakes is solved, unless it has a trapped edge" {
  set_time_limit(120s)
  cakes = List.filled_by(500, seed => random_cake(u32(seed)))
  possible = cakes.filter(cake => Survey(cake).fewest_sections() is not none)
  expect possible.size >= 450
  expect possible.count(cake => solve(cake) is none) == 0
}

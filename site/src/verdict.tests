import ./rules/opening
import ./rules/sawing
import ./rules/shapes { boot, clipping_mold, cup, mold_of, random_aim, random_mold, square }

fn verdict_on(mold: Mold) -> Text {
  said = judge(mold, opening.open(mold), Goal.of(none), false)
  "{said.title} {said.detail}"
}

fn standings(mold: Mold) -> List<Standing> {
  opening.open(mold).turns.map(turn => standing_after(turn))
}

test "a tear and a jam are both told" {
  // The right arm is 8 of the cup's 28 squares, and the base below it is 4.
  mold = mold_of(cup(), [(4, 0, 9), (1, 68, 18), (5, 18, 54)])
  expect verdict_on(mold)
    == "Torn! Cherry and Walnut tore off 43% of the cake, with the edges marked in red. Cherry ran into Walnut, which was still in place. Walnut jammed too."
  expect standings(mold) == [:released, :tore_and_jammed, :tore_and_jammed]
}

test "a jam names the section that's nearest, wherever that comes in the order" {
  side = (1, 9, 18)
  bottom = (2, 27, 36)
  expect verdict_on(mold_of(square(), [(0, 68, 28), side, bottom]))
    .starts_with("Jammed! Pear ran into Cherry,")
  expect verdict_on(mold_of(square(), [(0, 68, 28), bottom, side]))
    .starts_with("Jammed! Pear ran into Walnut,")
}

test "the first jam is told in full, and the others are named in opening order" {
  // Each side is pulled along the cake into the next, and the last runs into the first.
  mold = mold_of(square(), [(0, 63, 18), (1, 9, 36), (2, 27, 54), (3, 45, 0)])
  expect verdict_on(mold)
    == "Jammed! Pear ran into Cherry, which was still in place. Cherry, Walnut and Maple jammed too."
  expect standings(mold) == [:jammed, :jammed, :jammed, :jammed]
}

test "a tear by a sawn side explains why the fan didn't warn of it" {
  mold = mold_of(boot(), [(4, 18, 36), (0, 64, 0), (3, 2, 54)])
  expect verdict_on(mold).ends_with("A fan doesn't allow for a section's sawn sides.")
}

test "a section that passes where the cake was isn't named, and isn't called clean" {
  mold = mold_of(square(), [(1, 9, 18), (0, 63, 0), (3, 54, 18), (2, 27, 0)])
  expect verdict_on(mold).starts_with("Torn! Walnut tore off the whole of the cake")
  expect standings(mold) == [:released, :released, :tore, :would_tear]
}

test "a tear that's too small to draw is still told as a tear" {
  expect verdict_on(clipping_mold()).starts_with("Torn! Maple tore off a crumb of the cake")
  expect standings(clipping_mold()) == [:released, :released, :released, :tore]
}

test "a tiny tear is told even if another section has torn the cake already" {
  // Walnut takes the bottom left corner, which is nowhere near the needle that Maple clips.
  mold = sawing.aim(clipping_mold(), 2, 32)
  expect standings(mold) == [:released, :released, :tore, :tore]
  expect verdict_on(mold).starts_with("Torn! Walnut and Maple tore off")
}

test "a tear or a jam ends by saying whether the seams will do, unless the cake is hopeless" {
  will_do = " Your seams will do. Change the order or turn an arrow."
  wont_do = " No order or arrows will do. Change a seam."
  jam = "Pear ran into Cherry, which was still in place."
  (mold, mishap, ending) = each(
    (mold_of(square(), [(0, 68, 28), (1, 9, 18), (2, 27, 36)]), jam, will_do),
    (mold_of(cup(), [(1, 71, 0), (4, 1, 36)]), "{jam} Cherry jammed too.", wont_do),
    (mold_of(square(), [(0, 63, 9), (2, 27, 9)]), "with the edges marked in red.", will_do),
    (sawing.solid(square()), "with the edges marked in red.", wont_do),
  )

  opened = opening.open(mold)
  expect judge(mold, opened, Goal.of(12), false).detail.ends_with(mishap + ending)
  expect judge(mold, opened, Goal.of(13), false).detail.ends_with(mishap)
  expect judge(mold, opened, Goal.of(none), false).detail.ends_with(mishap)
}

test "a mold that fails is always given a reason" (seed: u32) {
  mold = random_aim(random_mold(seed), seed)
  opened = opening.open(mold)
  said = judge(mold, opened, Goal.of(none), false)
  if said.is_whole { return }
  expect said.detail.contains("tore off") == (said.title == "Torn!")
  expect said.detail.contains("ran into") == opened.turns.any(turn => turn.jam is not none)
  expect said.detail.contains("jammed too")
    == (opened.turns.count(turn => turn.jam is not none) > 1)
  expect said.detail.contains("tore off") or said.detail.contains("ran into")
}

expect share(0.004) == "a crumb of" and share(0.006) == "1% of"

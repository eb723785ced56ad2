import ./rules/opening
import ./rules/shapes { cup, mold_of, random_aim, random_mold }

test "every tear and jam has been reached by the end of its turn" (seed: u32) {
  for turn in opening.open(random_aim(random_mold(seed), seed)).turns {
    expect travel(turn, 0.0) == 0.0
    expect turn.tears.all(tear => tear.gap <= reach(turn, 1.0))
    if turn.jam is some(jam) { expect jam.gap >= 0.0 and reach(turn, 1.0) == jam.gap }
    if turn.jam is none { expect travel(turn, 1.0) == reach(turn, 1.0) }
  }
}

test "a jammed section is tugged three times and slides back, but its scraps don't" {
  // The plug has 200 to go, and pushes the cup's arm all the way.
  plug = opening.open(mold_of(cup(), [(4, 0, 9), (1, 68, 18), (5, 18, 54)])).turns[1]
  moments = [0.25, 0.5, 0.55, 0.6, 0.65, 0.7, 0.75, 0.8, 0.9, 1.0]
  expect moments.map(moment => travel(plug, moment).round().to_int_clamped())
    == [100, 200, 216, 200, 216, 200, 216, 200, 100, 0]
  expect [0.8, 0.9, 1.0].all(moment => pushed(plug, 0.0, moment) == 200.0)
}

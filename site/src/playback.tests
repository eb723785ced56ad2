import ./rules/damage
import ./rules/shapes { random_aim, random_mold }

test "every tear and jam has been reached by the end of its pull" (seed: u32) {
  for pull in damage.open(random_aim(random_mold(seed), seed)).pulls {
    expect travel(pull, 0.0) == 0.0
    expect pull.tears.all(tear => tear.gap <= travel(pull, 1.0))
    if pull.jam is some(jam) { expect jam.gap >= 0.0 and travel(pull, 1.0) == jam.gap }
  }
}

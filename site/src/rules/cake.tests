import ./geometry { double_area }
import ./shapes { at, points, random_cake, square }

test "a cake runs clockwise, whichever way it was drawn" {
  drawn = points([(-300, 300), (300, 300), (300, -300), (-300, -300)])
  expect Cake(drawn) == square()
  expect square().corner(1) == at(300, -300)
}

test "the turn at the outermost corner agrees with the area, however dented the cake is" (
  seed: u32,
) {
  cake = random_cake(seed)
  expect double_area(cake.corners()) > 0
  expect Cake(cake.corners()) == cake and Cake(cake.corners().reversed()) == cake
}

test "an outline that touches itself isn't a cake" {
  bow_tie = points([(0, 0), (100, 100), (100, 0), (0, 100)])
  expect Cake(bow_tie) fails Flaw.crossing(0, 2)

  pinched = points([(0, 0), (200, 0), (200, 100), (100, 0), (0, 100)])
  expect Cake(pinched) fails Flaw.crossing(0, 2)

  flat = points([(0, 0), (100, 0), (200, 0)])
  expect Cake(flat) fails Flaw.crossing(0, 2)

  repeated = points([(0, 0), (0, 0), (100, 0), (0, 100)])
  expect Cake(repeated) fails Flaw.crossing(0, 1)
}

test "a cake has 3 to 80 corners, and fits in the block" {
  expect Cake(points([(0, 0), (100, 0)])) fails Flaw.too_few_corners
  expect Cake(points([(0, 0), (761, 0), (0, 100)])) fails Flaw.too_wide
  expect Cake(points([(0, 0), (760, 0), (0, 100)])).edges.size == 3

  saw = List.filled_by(80, i => at(i * 8, i % 2 * 2))
  expect Cake(saw[..79] + [at(300, 300)]).edges.size == 80
  expect Cake(saw + [at(300, 300)]) fails Flaw.too_many_corners
}

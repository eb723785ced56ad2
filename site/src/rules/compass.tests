import ./geometry { edges_around }
import ./shapes { at }

test "headings start at the top and go clockwise" {
  expect [0, 9, 18, 36, 54].map(h => toward(h))
    == [at(0, -1000), at(707, -707), at(1000, 0), at(0, 1000), at(-1000, 0)]
}

test "each heading points where its degrees say" {
  heading = each(0..heading_count)
  angle = F64(heading * 5).to_radians()
  point = toward(heading)
  expect F64(point.x).is_near(1000.0 * angle.sin(), 0.5)
  expect F64(point.y).is_near(-1000.0 * angle.cos(), 0.5)
  expect nearest_heading(F64(point.x), F64(point.y)) == heading
  expect toward(turned(heading, 36)) == at(-point.x, -point.y)
}

test "the rim is convex, so nothing can catch on it" {
  pegs = List.filled_by(heading_count, h => toward(h))
  expect edges_around(pegs).all(edge => pegs.all(peg => edge.side(peg) >= 0))
}

test "fanning out reaches every heading once" {
  expect nearest_first(1)[..5] == [1, 2, 0, 3, 71]
  expect nearest_first(1).sorted() == List.filled_by(heading_count, h => h)
}

import random
import ./rules/shapes { points }

fn spot(x: Int, y: Int) -> Vector { Vector { x: F64(x), y: F64(y) } }

fn after(corners: [Point], path: [Vector]) -> List<Point> {
  var stroke = Stroke.begin(corners, path[0], :hand)
  for at in path[1..] { stroke.drag_to(at) }
  stroke.finish()
}

const triangle = points([(0, -300), (300, 300), (-300, 300)])

test "a tap adds a corner at the end, or on the edge that it touches, or takes one away" {
  expect after(triangle, [spot(-404, -96)]) == triangle + points([(-400, -100)])
  expect after(triangle, [spot(0, 320)]) == points([(0, -300), (300, 300), (0, 320), (-300, 300)])
  expect after(triangle, [spot(310, 290), spot(315, 295)]) == points([(0, -300), (-300, 300)])
}

test "a corner can be dragged, but not out of the space for a cake" {
  expect after(triangle, [spot(0, -300), spot(0, -1100)])[0] == Point { x: 0, y: -750 }
}

test "a wobbly square that overshoots its start becomes four corners" {
  path = [
    spot(-300, -300), spot(0, -310), spot(300, -300), spot(290, 0), spot(300, 300), spot(-300, 300),
    spot(-305, 0), spot(-290, -350),
  ]
  expect after([], path) == points([(-300, -300), (300, -300), (300, 300), (-300, 300)])
}

test "a slip of the hand leaves the outline alone" {
  expect after(triangle, [spot(600, 0), spot(650, 10), spot(640, 70)]) == triangle
}

type Anywhere = Int where -1200 <= it <= 1200

test "any scribble gives a sound cake, or nothing" (scribble: List<(Anywhere, Anywhere)>) {
  corners = after([], [spot(900, -1100), spot(0, 0)] + scribble.map(((x, y)) => spot(x, y)))
  expect corners.is_empty() or Cake(corners).corners() == corners
}

// Whether the two are the same, apart from one corner that's been added, moved or taken away.
fn differ_by_one_corner_at_most(a: [Point], b: [Point]) -> Bool {
  others = max(a.size, b.size) - 1
  others <= min(a.size, b.size) and (others + 1).any_below(i => {
    a[..i] == b[..i] and a.last_items(others - i) == b.last_items(others - i)
  })
}

test "a stroke that begins on the outline changes one corner at most, however many there are" (
  seed: u32,
  scribble: List<(Anywhere, Anywhere)>,
) {
  var rng = random.new(seed)
  for count in 1..=max_corners {
    corners =
      points(List.filled_by(count, _ => (rng.below(101) * 10 - 500, rng.below(101) * 10 - 500)))
    i = rng.below(count)
    (from, to) = (Vector.of(corners[i]), Vector.of(corners[(i + 1) % count]))
    start = from + (to - from) * rng.float() + spot(rng.below(61) - 30, rng.below(61) - 30)

    changed = after(corners, [start] + scribble.map(((x, y)) => spot(x, y)))
    expect differ_by_one_corner_at_most(corners, changed) and changed.size <= max_corners
  }
}

test "a very jagged loop is smoothed until it has few enough corners" {
  path = List.filled_by(400, i => {
    (angle, radius) = (F64(i) * 0.0157, if i % 2 == 0 { 600.0 } else { 660.0 })
    Vector { x: angle.cos(), y: angle.sin() } * radius
  })

  expect 6 <= Cake(after([], path)).edges.size <= max_corners
}

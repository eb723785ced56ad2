import ./geometry { double_area }
import ./shapes { at, cup, mold_of, sections, square }

test "an unsplit mold has every edge" {
  mold = mold_of(square(), [(2, 27, 0)])
  expect mold.carved(0) == [2, 3, 0, 1]
  expect mold.rim_steps(0) == 72
}

test "a section has the edges from its seam to the next one, whatever the order of opening" {
  mold = mold_of(cup(), [(6, 27, 0), (1, 70, 0), (4, 2, 0)])
  expect [0, 1, 2].map(place => mold.carved(place)) == [[6, 7, 0], [1, 2, 3], [4, 5]]
  expect List.filled_by(8, edge => mold.owner(edge)) == [0, 1, 1, 1, 2, 2, 0, 0]
  expect [0, 1, 2].map(place => mold.outward(place)) == [48, 0, 14]
}

test "a section's faces go round it clockwise" {
  faces = mold_of(square(), [(0, 63, 0), (1, 9, 0)]).faces(0)
  expect faces.size == 21
  expect faces[0].edge == Edge { from: at(-300, -300), to: at(-707, -707) }
  expect faces[19].edge == Edge { from: at(707, -707), to: at(300, -300) }
  expect faces[20]
    == Face { edge: Edge { from: at(300, -300), to: at(-300, -300) }, kind: :carved(0) }
  expect double_area(faces.map(face => face.edge.from)) > 0
}

test "a seam may not cross the cake, run along it, or meet another seam" {
  expect Mold.of(square(), sections([(0, 27, 0)])) is none
  expect Mold.of(cup(), sections([(2, 9, 0)])) is none
  expect Mold.of(square(), sections([(0, 4, 0), (1, 68, 0)])) is none
  expect Mold.of(square(), sections([(0, 0, 0), (1, 0, 0)])) is none
  expect Mold.of(square(), sections([(0, 71, 0), (1, 0, 0)])) is not none

  kite = Cake([at(0, 0), at(0, -300), at(300, 300)])
  expect Mold.of(kite, sections([(0, 0, 0)])) is none
}

test "a mold needs a section, and each needs a corner and a wood of its own" {
  expect Mold.of(square(), []) is none
  expect Mold.of(square(), sections([(4, 63, 0)])) is none
  expect Mold.of(square(), sections([(0, 63, 0), (0, 60, 0)])) is none
  expect Mold.of(square(), sections([(0, 63, 0)]) + sections([(2, 27, 0)])) is none
}

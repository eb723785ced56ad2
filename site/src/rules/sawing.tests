import ./compass
import ./geometry { double_area }
import ./shapes { at, cup, mold_of, random_mold, square }

test "a new seam halves the angle at its corner, and both halves point outward" {
  mold = saw(solid(square()), 2) else panic("the corner is in the open")
  expect mold == mold_of(square(), [(0, 63, 9), (2, 27, 45)])
}

test "a seam from the bottom of a slot bends its way to find the opening" {
  mold = saw(solid(cup()), 2) else panic("the corner can see the rim")
  expect mold.sections[1].peg == 4
}

test "a corner takes one seam, and the last seam stays" {
  expect saw(solid(square()), 0) is none
  expect join(solid(square()), 0) is none
  expect slide(mold_of(square(), [(0, 63, 9), (2, 27, 45)]), 0, 2) is none
}

test "halving goes on until each section has one edge" {
  halves = halve(solid(square()), 0) else panic("there are four edges")
  expect halves.carved(0) == [0, 1]
  quarter = halve(halves, 0) else panic("there are two edges")
  expect quarter.carved(0) == [0] and halve(quarter, 0) is none
}

test "there are as many sections as woods, and no more" {
  var mold = solid(
    Cake(List.filled_by(18, i => at(compass.toward(i * 4).x / 2, compass.toward(i * 4).y / 2)))
  )
  for corner in 1..18 { mold = saw(mold, corner) else mold }
  expect mold.sections.map(section => section.wood) == Wood.all
}

test "the sections fill the block around the cake, however it's sawn" (seed: u32) {
  mold = random_mold(seed)
  var wood_area = 0
  for place in 0..mold.sections.size {
    outline = mold.outline(place)
    corners = outline.map(edge => edge.from)
    expect outline == geometry.edges_around(corners)
    expect double_area(corners) > 0
    wood_area += double_area(corners)
  }

  rim = List.filled_by(72, peg => compass.toward(peg))
  expect wood_area + double_area(mold.cake.corners()) == double_area(rim)
}

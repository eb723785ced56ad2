// Cakes and molds that the page's tests share. Their corners are in steps of the grid, as in a
// link.
import ./recipes { house_recipes }
import ./rules/cake { Cake }
import ./rules/mold { Mold }
import ./rules/outline_text { read_cake, write_outline }
import ./rules/shapes { at, mold_of, square }

// A cake is one of the nine, by its id, or else an outline.
pub fn cake_of(cake: Str) -> Cake {
  if house_recipes.first_where(recipe => recipe.id == cake) is some(recipe) { return recipe.cake }
  read_cake(cake) else panic("the outline isn't sound")
}

pub fn outline_of(cake: Cake) -> Text { write_outline(cake.corners()) }

// Each row has a seam's corner, its peg in degrees and its pull in degrees.
pub fn mold_on(cake: Str, rows: [(Int, Int, Int, Int)]) -> Mold {
  shape = cake_of(cake)
  mold_of(shape, rows.map(((x, y, peg, pull)) => {
    (
      shape.corners().find(at(x * 10, y * 10)) else panic("there's no such corner"),
      peg / 5,
      pull / 5,
    )
  }))
}

// What "What next?" says of a mold once it has no step left to take.
pub const works = "This mold works. Open it."

pub const square_outline = outline_of(square())

pub fn misaimed_square() -> Mold {
  mold_on(square_outline, [(-30, -30, 315, 225), (30, 30, 135, 225)])
}

pub fn misordered_rabbit() -> Mold {
  mold_on("rabbit", [
    (-42, 56, 215, 270), (13, -47, 80, 50), (-32, -68, 340, 20), (68, 29, 110, 200),
  ])
}

pub fn wedged_fish() -> Mold {
  mold_on("fish", [
    (63, -16, 90, 150), (-12, -45, 335, 55), (24, -17, 40, 20), (-4, 46, 195, 270),
    (22, 18, 145, 120),
  ])
}

pub fn moon_with_spare_seam() -> Mold {
  mold_on("moon", [(0, -58, 0, 45), (58, 0, 90, 135), (0, 58, 180, 270)])
}

pub fn interlocked_cat() -> Mold {
  mold_on("cat", [(-42, -62, 330, 45), (28, 30, 50, 355), (70, -16, 80, 135), (20, 61, 165, 255)])
}

// It needs at least 6 sections, and no mold frees it.
pub const letter_c =
  "49,34 7,60 -40,45 -60,0 -40,-45 7,-60 49,-34 26,-18 4,-32 -21,-24 -32,0 -21,24 4,32 26,18"

// The wood in its slot has no straight way out.
pub const dovetail = "-40,-40 -10,-40 -22,10 22,10 10,-40 40,-40 40,40 -40,40"

// A cake of 80 corners, with 40 teeth.
pub fn saw_blade() -> Text {
  List
    .filled_by(80, i => {
      (radius, angle) = (if i % 2 == 0 { 74.0 } else { 62.0 }, (F64(i) * 4.5).to_radians())
      "{(radius * angle.sin()).round().to_int_clamped()},{(-radius * angle.cos()).round().to_int_clamped()}"
    })
    .join(" ")
}

// Its twelve seams lean so far over that each section pins the next.
pub fn pinwheel() -> Mold {
  mold_of(cake_of(saw_blade()), List.filled_by(12, i => (i * 40 / 12 * 2, (i * 6 + 6) % 72, 0)))
}

// A cake's outline as text, such as "0,-30 25,20 -25,20", for recipes, links and saving.
import ./cake { Cake, fits, max_corners }
import ./geometry { Coordinate, Point }

// The text counts in these units, and the corners that a player draws snap to them.
pub const grid = 10

pub fn write_outline(corners: [Point]) -> Text {
  corners.map(corner => "{corner.x / grid},{corner.y / grid}").join(" ")
}

// It's none unless the text is a whole, sound cake. A link can hold anything.
pub fn read_cake(text: Str) -> Cake? {
  Cake(try read_outline(text)) catch _ { none }
}

// An outline that's within a cake's limits, though it may be unfinished or cross itself.
pub fn read_outline(text: Str) -> List<Point>? {
  var corners = List<Point>()
  for pair in text.words() {
    (x, some(y)) = pair.cut(',') else return none
    corners.push(Point { x: try read_coordinate(x), y: try read_coordinate(y) })
  }

  if corners.size <= max_corners and corners.all(fits) { corners } else { none }
}

fn read_coordinate(text: Str) -> Coordinate? {
  Coordinate.of(try (try text.to_int()).checked_mul(grid))
}

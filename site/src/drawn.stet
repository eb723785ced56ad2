// A cake that a player has drawn. Its address holds the whole of it, so a link is enough to share
// it.
import json { Json }
import unicode
import ./layout { distance_to, is_inside }
import ./recipes { Recipe, Stamp }
import ./rules/cake { Cake, max_radius }
import ./rules/outline_text { grid, read_cake, write_outline }
import ./rules/vector { Vector }

pub const max_name_length = 24

pub data Drawn { name: Text, outline: Text }
pub Drawn is Json

// Its id is its outline, so a cake keeps its progress when it's renamed.
pub fn recipe_of(drawn: Drawn) -> Recipe? {
  cake = try read_cake(drawn.outline)
  Recipe {
    id: write_outline(cake.corners()),
    name: tidy_name(drawn.name),
    note: "Drawn by hand. Send it to a friend, and see who needs fewer sections.",
    cake,
    stamp: stamp_for(cake),
    is_drawn: true,
  }
}

fn tidy_name(name: Str) -> Text {
  var short = ""
  for char in unicode.trim(name).chars {
    if short.char_count() == max_name_length { break }
    short.push_char(char)
  }

  if short.is_empty() { "My Cake" } else { short }
}

// A flower goes where there's the most room for it, if there's enough anywhere.
pub fn stamp_for(cake: Cake) -> Stamp? {
  var best = Stamp { x: 0, y: 0, radius: 0 }
  for x in -max_radius..=max_radius by 4 * grid {
    for y in -max_radius..=max_radius by 4 * grid {
      at = Vector { x: F64(x), y: F64(y) }
      if not is_inside(cake.edges, at) { continue }
      room = cake.edges.map(edge => distance_to(edge, at)).min() else 0.0
      radius = (room * 0.72).to_int_clamped() / grid
      if radius > best.radius { best = Stamp { x: x / grid, y: y / grid, radius } }
    }
  }

  if best.radius >= 8 { best } else { none }
}

// A baked cake, with its toasted edge and the pattern that's pressed into it.
import ../recipes { Recipe, Stamp }
import ../rules/outline_text { grid }
import ./paths

// Only one of these may be on the page at a time, since it has ids. `<use href="#cake">` draws it.
pub view CakeDefinition(recipe: Recipe) {
  live outline = paths.points(recipe.cake.corners())

  <radialGradient id="glaze" gradientUnits="userSpaceOnUse" cx="-120" cy="-180" r="900">
    <stop offset="0" stop-color="#ffd98a"/>
    <stop offset="0.55" stop-color="#f0b04f"/>
    <stop offset="1" stop-color="#dd8f33"/>
  </radialGradient>
  <clipPath id="inside-cake"><polygon points={@outline}/></clipPath>
  <g id="cake" clip-path="url(#inside-cake)">
    <polygon points={@outline} fill="url(#glaze)"/>
    for width in [96, 72, 50, 30, 14] {
      <polygon class="toasting" points={@outline} stroke-width={width}/>
    }
    <g class="relief" transform="translate(4 6) scale({grid})"><Pattern recipe={recipe}/></g>
    <g class="grooves" transform="scale({grid})"><Pattern recipe={recipe}/></g>
  </g>
}

// A small, flat picture of a cake.
pub view Thumbnail(recipe: Recipe) {
  <svg class="thumbnail" viewBox="-780 -780 1560 1560" aria-hidden="true">
    <polygon points={paths.points(recipe.cake.corners())}/>
    <g class="grooves" transform="scale({grid})"><Pattern recipe={recipe}/></g>
  </svg>
}

view Pattern(recipe: Recipe) {
  <path d={recipe.grooves}/>
  for i, (x, y) in recipe.dots key i { <circle class="dot" cx={x} cy={y} r="2"/> }
  if recipe.stamp is some(stamp) { <Flower stamp={stamp}/> }
}

// A small stamp has room for only the inner ring of petals.
view Flower(stamp: Stamp) {
  live is_large = stamp.radius >= 20
  live size = F64(stamp.radius) * (if @is_large { 0.66 } else { 1.0 })
  live petals = if @is_large { 8 } else { 5 }

  <g transform="translate({stamp.x} {stamp.y})">
    <circle r={@size * 0.2}/>
    for i in 0..@petals {
      <path transform="rotate({i * 360 / @petals})" d={petal(@size, @petals)}/>
    }
    if @is_large {
      <circle r={F64(stamp.radius) * 0.8}/>
      for i in 0..16 {
        <path transform="rotate({F64(i) * 22.5})" d={scallop(F64(stamp.radius))}/>
      }
    }
  </g>
}

fn petal(size: F64, count: Int) -> Text {
  (base, width, belly) = (-size * 0.2, size * 3.2 / F64(count), -size * 0.75)
  "M0,{base} Q{width},{belly} 0,{-size} Q{-width},{belly} 0,{base}"
}

// One sixteenth of the ring round a large flower.
fn scallop(radius: F64) -> Text {
  (x, y) = (radius * 0.176, -radius * 0.883)
  "M{-x},{y} Q0,{-radius * 1.15} {x},{y}"
}

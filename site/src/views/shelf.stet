// The cakes to choose from.
import ../bench
import ../pantry
import ../recipes { Recipe, house_recipes }
import ../studio
import ../words
import ./cake_art { Thumbnail }

pub view Shelf() {
  <nav aria-label="Cakes">
    for recipe in house_recipes + pantry.drawn_recipes { <Choice recipe={recipe}/> }
  </nav>
}

view Choice(recipe: Recipe) {
  <a
    href={recipe.address()}
    aria-current={if recipe.id == bench.recipe.id and not studio.is_open { "page" }}
  >
    <Thumbnail recipe={recipe}/>
    <span class="label">
      <span class="name">{recipe.name}</span>
      if pantry.best_for(recipe.id) is some(best) {
        <small class.perfect={best.is_perfect}>
          if best.is_perfect { "★ " } else { "✓ " }
          {words.sections(best.sections)}
        </small>
      }
    </span>
  </a>
}

// The cakes to choose from.
import ../bench
import ../recipes { Recipe, house_recipes }
import ./cake_art { Thumbnail }

pub view Shelf() {
  <nav aria-label="Cakes">
    for recipe in house_recipes { <Choice recipe={recipe}/> }
  </nav>
}

view Choice(recipe: Recipe) {
  <a href="?cake={recipe.id}" aria-current={if recipe.id == bench.recipe.id { "page" }}>
    <Thumbnail recipe={recipe}/>
    <span class="name">{recipe.name}</span>
  </a>
}

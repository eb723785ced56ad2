// The cakes to choose from.
import ../bench
import ../pantry
import ../recipes { Recipe, house_recipes }
import ../studio
import ../words
import ./cake_art { Thumbnail }

pub view Shelf() {
  task show_current {
    restart on bench.recipe.id

    await next_draw()
    Window.scroll_into_view("current-cake")
  }

  <nav aria-label="Cakes">
    for recipe in house_recipes + pantry.drawn_recipes { <Choice recipe={recipe}/> }
  </nav>
}

view Choice(recipe: Recipe) {
  live is_current = recipe.id == bench.recipe.id and not studio.is_open

  <a
    href={recipe.address()}
    id={if @is_current { "current-cake" }}
    aria-current={if @is_current { "page" }}
  >
    <Thumbnail recipe={recipe}/>
    <span class="label">
      <span class="name">{recipe.name}</span>
      if pantry.best_for(recipe.id) is some(best) {
        <small class.perfect={best.is_perfect}>
          if best.is_perfect { "★ " } else { "✓ " }
          {words.sections(best.sections)}
        </small>
      }
    </span>
  </a>
}

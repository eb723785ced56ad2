// The cake that's on the workbench, and its mold.
import router
import ./recipes { Recipe, house_recipes }
import ./rules/sawing

live asked_for =
  house_recipes.first_where(each => each.id == router.query("cake")) else house_recipes[0]

pub var recipe: Recipe = @asked_for
pub var mold = sawing.solid(@recipe.cake)

task follow_address {
  restart on @asked_for

  @recipe = @asked_for
  @mold = sawing.solid(@recipe.cake)
}

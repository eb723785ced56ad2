import ./rules/fewest { Survey }
import ./rules/release { comes_out_whole }
import ./rules/solver { solve }

test "each cake can be freed with just the number of sections that the page asks for" {
  goals = house_recipes.map(recipe => Survey(recipe.cake).fewest_sections() else 0)
  expect goals == [2, 2, 3, 4, 4, 4, 4, 5, 7]
  for i, recipe in house_recipes {
    mold = solve(recipe.cake) else panic("{recipe.name} wasn't solved")
    expect mold.sections.size == goals[i] and comes_out_whole(mold)
  }
}

// What can be done with a cake that a player has drawn.
import browser
import icons { Icon }
import router
import widgets/dialog
import widgets/toasts
import ../pantry
import ../recipes { Recipe, house_recipes }
import ../studio

pub view Sharing(recipe: Recipe) {
  <div class="toolbar">
    <button class="small" on.click={await copy_link()}><Icon name={icons.link}/>"Copy link"</button>
    <button class="small" on.click={studio.reshape(recipe)}>"Reshape"</button>
    <button class="small ghost end" on.click={await throw_away(recipe)}>"Throw away"</button>
  </div>
}

fn copy_link() {
  is_copied = await Clipboard.write(window.origin + router.url)
  toasts.show(if is_copied { "Link copied." } else { "Copy the link from the address bar." })
}

fn throw_away(recipe: Recipe) {
  question = "Throw away {recipe.name}?"
  if not await dialog.confirm(question, accept: "Yes, throw it away", is_destructive: true) {
    return
  }

  pantry.remove_drawn(recipe.id)
  router.replace(house_recipes[0].address())
}

import json { Json }
import random
import test_tabs { BrowserTab, css, open_tab, wait }
import ./player {
  address_of, answer_in, arrow_of, chosen_wood, message, move_to, open_and_watch, open_on, press_at,
  scores, seam_of, tap_at, what_next,
}
import ./recipes { house_recipes }
import ./rules/mold { Mold, Section }
import ./rules/sawing
import ./samples {
  dovetail, letter_c, misaimed_square, misordered_rabbit, moon_with_spare_seam, square_outline,
  wedged_fish, works,
}
import ./words

with test_tabs

fn then(tab: BrowserTab) -> Text {
  tab.click("Do it")
  what_next(tab)
}

fn order(tab: BrowserTab) -> Text { tab.texts(css(".order .name")).join(" ") }

test "a step is one edit, which is saved and can be undone, and earns no score" {
  tab = open_on(misaimed_square())
  wait(1s)
  saved = tab.stored(:local, "out-of-the-mold")
  expect what_next(tab) == "Your seams will do. Turn Pear to 0°."
  expect tab.stored(:local, "out-of-the-mold") == saved and tab.is_disabled("Undo")

  tab.click("Do it")
  wait(1s)
  expect answer_in(tab) == "" and arrow_of(tab, "pear") == "rotate(0)"
  expect arrow_of(open_tab(address_of(square_outline)), "pear") == "rotate(0)"
  expect what_next(tab) == works and not tab.is_visible("Do it") and scores(tab) == []

  tab.click("Undo")
  expect arrow_of(tab, "pear") == "rotate(225)" and answer_in(tab) == "" and tab.is_disabled("Undo")
  tab.click("Redo")
  wait(1s)
  expect answer_in(tab) == ""
}

test "asking closes the mold, and a move keeps the choice and leads to the star" {
  tab = open_on(misordered_rabbit())
  chosen = each("pear", "cherry", "walnut")
  tab.click(css(".section[data-wood={chosen}]"))
  open_and_watch(tab)
  expect message(tab)
    == "Jammed! Cherry ran into Walnut, which was still in place. Your seams will do. Change the order or turn an arrow."

  expect what_next(tab) == "Your seams will do. Move Walnut to place 2."
  expect tab.is_visible("Open the mold") and chosen_wood(tab) == chosen
  tab.click("Do it")
  expect order(tab) == "Pear Walnut Cherry Maple" and chosen_wood(tab) == chosen
  open_and_watch(tab)
  expect message(tab).starts_with("Perfect!") and scores(tab) == ["Jade Rabbit ★ 4 sections"]
}

test "the wedged fish takes a swing, a move and a turn" {
  tab = open_on(wedged_fish())
  open_and_watch(tab)
  expect message(tab)
    == "Jammed! Cherry ran into Walnut, which was still in place. Walnut jammed too. No order or arrows will do. Change a seam."
  expect what_next(tab)
    == "No order or arrows can release Cherry and Walnut. Swing Walnut's seam 5° counterclockwise."
  expect then(tab) == "Your seams will do. Move Walnut to place 2."
  expect seam_of(tab, "walnut") == "240,-170 574,-819"
  expect then(tab) == "Your seams will do. Turn Walnut to 30°."
  expect then(tab) == works
}

test "a spare seam goes" {
  tab = open_on(moon_with_spare_seam())
  expect what_next(tab) == "This mold works, but Cherry's seam can go."
  expect then(tab) == "Your seams will do. Turn Pear to 80°." and order(tab) == "Pear Walnut"
  expect then(tab) == works
}

// This is the example in README.md.
test "four steps take the Evening Star from torn to perfect" {
  tab = open_tab("/")
  tab.click("Evening Star")
  tab.click("Split")
  open_and_watch(tab)
  expect message(tab)
    == "Torn! Pear and Cherry tore off 13% of the cake, with the edges marked in red. No order or arrows will do. Change a seam."

  for answer in [
    "No order or arrows can release Pear and Cherry. Saw the marked seam.",
    "No order or arrows can release Cherry. Move Pear's seam as marked.",
    "Your seams will do. Turn Pear to 20°.",
    "Your seams will do. Turn Cherry to 235°.",
  ] {
    expect what_next(tab) == answer
    tab.click("Do it")
  }

  open_and_watch(tab)
  expect message(tab) == "Perfect! Unbroken, with 3 sections. No mold could do it with fewer."
}

// Starts over and takes every step. It gives all that was said.
fn follow_from_start(tab: BrowserTab) -> List<Text> {
  tab.click("Start over")
  var said: List<Text> = [what_next(tab)]
  while tab.is_visible("Do it") { said.push(then(tab)) }
  said
}

test "from Start over, the steps free each of the nine cakes" {
  set_time_limit(120s)
  tab = open_tab(address_of(house_recipes[each(0..9)].id))
  said = follow_from_start(tab)
  expect said[0].starts_with("No order or arrows can release Pear. ") and said.last() == works
  tab.click("Open the mold")
  tab.type("Replay", "{tab.count(css(".sliding"))}")
  expect message(tab).starts_with("Perfect!") or message(tab).starts_with("Unbroken!")
}

test "on a cake that no mold frees, the steps run out and the caution stays" {
  tab = open_tab(address_of(letter_c))
  said = follow_from_start(tab)
  expect said[said.size - 1].ends_with(" No small change turned up.")
  expect not said.any(it => it.contains("Your seams will do"))
  expect tab.texts(css(".caution"))
    == ["No mold with 6 sections has turned up. It may need more, or be impossible."]
}

test "a hopeless cake has the button off, and no ending to its verdict" {
  tab = open_tab(address_of(dovetail))
  expect tab.is_disabled("What next?")
  tab.press("n")
  wait(1s)
  expect answer_in(tab) == ""
  open_and_watch(tab)
  expect message(tab) == "Torn! Pear tore off the whole of the cake, with the edges marked in red."
}

test "the buttons work from the keyboard, and Do it hands the focus back" {
  tab = open_on(wedged_fish())
  tab.focus("What next?")
  for _ in 0..3 {
    tab.press("enter")
    wait(1s)
    tab.press("tab")
    expect tab.is_focused("Do it")
    tab.press("enter")
    expect tab.is_focused("What next?")
  }

  expect what_next(tab) == works
}

test "each has a shortcut, which takes only a step that's on show" {
  tab = open_on(misaimed_square())
  tab.press("t")
  tab.press("n")
  tab.press("t")
  wait(1s)
  tab.press("o")
  tab.press("t")
  tab.press("o")
  expect arrow_of(tab, "pear") == "rotate(225)"
  tab.press("t")
  expect arrow_of(tab, "pear") == "rotate(0)"
}

fn is_silent(tab: BrowserTab) -> Bool {
  answer_in(tab) == "" and not tab.is_visible("Do it") and tab.count(css(".stuck, .step")) == 0
}

type Interruption = arrow | arrow_and_back | rabbit | rabbit_and_back | studio_and_back | other_tab

test "an answer goes when the mold or the cake changes, and none turns up later" {
  (tab, other) = (open_on(wedged_fish()), open_tab("/?cake=fish"))
  tab.click("What next?")
  expect answer_in(tab) == "Thinking…" and not tab.is_visible("Do it")

  // In a test, an answer takes 10 ms.
  wait(each(0ms, 6ms, 1s))
  interruption = Interruption.all[each(0..Interruption.all.size)]
  match interruption {
    :arrow | :arrow_and_back => tab.press("d")
    :rabbit | :rabbit_and_back => tab.click("Jade Rabbit")
    :studio_and_back => tab.click("Draw a cake")
    :other_tab => other.press("d")
  }

  if interruption == :arrow_and_back { tab.click("Undo") }
  if interruption is :rabbit_and_back | :studio_and_back { tab.back() }
  always(() => is_silent(tab), () => wait(2s))
  expect what_next(tab).starts_with("No order or arrows can release ") and tab.is_visible("Do it")
}

test "an answer goes as soon as a drag moves a seam, and stays gone if that's canceled" {
  tab = open_on(wedged_fish())
  press_at(tab, 643, -766)
  tab.press("n")
  wait(each(0ms, 1s))
  expect not is_silent(tab)
  move_to(tab, 500, -866)
  expect is_silent(tab)
  if each(false, true) { tab.press("escape") }
  tab.pointer_up()
  always(() => is_silent(tab), () => wait(2s))
}

test "an answer stays while the mold does" {
  (tab, other) = (open_on(wedged_fish()), open_tab("/?cake=star"))
  said = what_next(tab)
  tap_at(tab, -700, 500)
  expect chosen_wood(tab) == "maple"
  other.click("Split")
  tab.click("Hint")
  wait(1s)
  tab.click("What next?")
  expect answer_in(tab) == said and tab.is_visible("Do it")
}

data Kept { sections: List<Section> }
Kept is Json

data Shelf { progress: Map<Text, Kept> }
Shelf is Json

// The mold that's saved for the cake that a tab shows.
fn saved_mold(tab: BrowserTab) -> Mold {
  recipe = house_recipes.first_where(it => tab.texts(css("h2")) == [it.name])
    else panic("no cake is shown")
  shelf = json.decode<Shelf>(tab.stored(:local, "out-of-the-mold") else panic("nothing is saved"))
  Mold.of(recipe.cake, shelf.progress.get(recipe.id)?.sections else [])
    else sawing.solid(recipe.cake)
}

test "a step is only shown or taken on its own mold, however two tabs hurry" {
  set_time_limit(120s)
  tabs = [open_on(wedged_fish()), open_tab("/?cake=fish")]
  var rng = random.new(each(0..3)), taken = 0
  for _ in 0..80 {
    tab = tabs[rng.below(2)]
    (before, is_offered) = (saved_mold(tab), tab.is_visible("Do it"))
    key = ["n", "n", "n", "t", "t", "t", "d", "o", "ctrl+z", ""][rng.below(10)]
    if key == "" { tab.click(["Lucky Fish", "Sweetheart"][rng.below(2)]) } else { tab.press(key) }
    if key == "t" {
      expect saved_mold(tab)
        == if is_offered { Answer(before).step?.leads_to } else { some(before) }
      if is_offered { taken += 1 }
    }

    wait([0ms, 6ms, 20ms][rng.below(3)])
    for it in tabs {
      if is_silent(it) or answer_in(it) == "Thinking…" { continue }
      expect answer_in(it) == words.reply(Answer(saved_mold(it)))
    }
  }

  expect taken > 0
}

import test_tabs { css, open_tab, wait }
import ./player {
  attribute, blamed_edges, click_times, message, move_first_row_down, open_and_watch, rows, scores,
  tap_at,
}

with test_tabs

test "two halves free the full moon, one after the other" {
  tab = open_tab("/")
  tab.click("Split")
  tab.click("Open the mold")
  wait(700ms)
  expect message(tab) == "Easing the sections away…"
  expect rows(tab) == ["1 Pear being pulled", "2 Cherry still in place"]
  expect attribute(tab, ".sliding[data-wood=cherry]", "transform") == "translate(0,0)"

  tab.type("Replay", "1.5")
  expect rows(tab) == ["1 Pear came away clean", "2 Cherry being pulled"]
  expect attribute(tab, ".sliding[data-wood=pear]", "transform") == "translate(800,0)"
  expect attribute(tab, ".sliding[data-wood=cherry]", "transform") == "translate(-200,0)"

  tab.type("Replay", "2")
  expect message(tab) == "Perfect! Unbroken, with 2 sections. No mold could do it with fewer."
  expect blamed_edges(tab) == [] and tab.count(css(".scrap")) == 0
}

test "an extra section works, but isn't perfect" {
  tab = open_tab("/")
  click_times(tab, "Split", 2)
  open_and_watch(tab)
  expect message(tab) == "Unbroken! That took 3 sections. Can you get it down to 2?"
  expect tab.count(css(".lantern")) == 2 and tab.is_visible("Next cake")
}

test "the last cake, done perfectly, hangs every lantern and has no next one" {
  tab = open_tab("/?cake=crab")
  for _ in 0..7 {
    tab.click("Hint")
    wait(1s)
  }

  tab.click("Solve it")
  open_and_watch(tab)
  expect message(tab).starts_with("Perfect!")
  expect tab.count(css(".lantern")) == 8 and not tab.is_visible("Next cake")
}

test "a solid mold carries off the whole cake" {
  tab = open_tab("/")
  open_and_watch(tab)
  expect message(tab)
    == "Torn! Pear tore off the whole of the cake, with the edges marked in red. No order or arrows will do. Change a seam."
  expect attribute(tab, ".scrap", "transform") == "translate(260,0)"
}

test "a heart that's split down the middle loses its lobes to the edges in its dimple" {
  tab = open_tab("/?cake=heart")
  tab.click("Split")
  open_and_watch(tab)

  // By hand, the lobes above the dimple are 862 of the 4,583 square units in each half.
  expect message(tab)
    == "Torn! Pear and Cherry tore off 19% of the cake, with the edges marked in red. No order or arrows will do. Change a seam."
  expect rows(tab) == ["1 Pear tore the cake", "2 Cherry tore the cake"]
  dimple: List<Text> = [
    "M260,-520 100,-440",
    "M100,-440 0,-300",
    "M0,-300 -100,-440",
    "M-100,-440 -260,-520",
  ]
  expect blamed_edges(tab) == dimple

  // The marks stay as a guide, until the mold is changed.
  tab.click("Close the mold")
  expect blamed_edges(tab) == dimple
  tab.click("Turn the arrow clockwise")
  expect blamed_edges(tab) == [] and rows(tab)[0] == "1 Pear no way out"
}

test "a section jams on one that's still in place, and comes away if that has gone first" {
  tab = open_tab("/")
  click_times(tab, "Split", 2)

  // Pear has the top right quarter. At 100 degrees it's in its fan, but leans on Walnut below it.
  click_times(tab, "Turn the arrow clockwise", 11)
  expect rows(tab)[0] == "1 Pear aimed within its fan"
  open_and_watch(tab)
  expect message(tab).starts_with("Jammed! Pear ran into Walnut, which was still in place.")
  expect rows(tab) == ["1 Pear jammed", "2 Cherry came away clean", "3 Walnut came away clean"]
  expect blamed_edges(tab) == ["M580,0 1000,0"]

  move_first_row_down(tab, 2)
  open_and_watch(tab)
  expect message(tab).starts_with("Unbroken!")
}

test "a change, or another cake, ends an opening that's under way" {
  tab = open_tab("/")
  tab.click("Split")
  tab.click("Open the mold")
  wait(500ms)
  tab.click("Undo")
  tab.click("Redo")
  wait(3s)
  expect tab.count(css(".sliding")) == 0 and message(tab).starts_with("Every arrow")

  tab.press("o")
  expect tab.count(css(".sliding")) == 2
  tab.click("Lotus")
  wait(3s)
  expect tab.count(css(".sliding")) == 0 and message(tab).starts_with("Tap a corner")
}

test "a tap on an open mold closes it, and saws nothing" {
  tab = open_tab("/")
  open_and_watch(tab)
  tap_at(tab, 0, 580)
  expect tab.is_visible("Open the mold") and rows(tab).size == 1
}

test "with reduced motion, the opening skips to its end" {
  tab = open_tab("/")
  tab.set_reduced_motion(true)
  tab.click("Split")
  tab.click("Open the mold")
  expect message(tab).starts_with("Perfect!")
}

test "after an opening, one click on the shelf changes the cake, and one on the cake closes the mold" {
  tab = open_tab("/")
  tab.resize(1400, 900)
  tab.click("Split")
  open_and_watch(tab)
  expect message(tab).starts_with("Perfect!")

  is_on_shelf = each(true, false)
  if is_on_shelf {
    link = tab.bounding_box("Evening Star")
    tab.point_at("Evening Star", link.width / 2.0, link.height / 2.0)
    tab.pointer_down()
    tab.pointer_up()
  } else {
    tap_at(tab, 0, 0)
  }

  expect tab.texts(css("h2")) == [if is_on_shelf { "Evening Star" } else { "Full Moon" }]
  expect tab.is_visible("Open the mold") and scores(tab) == ["Full Moon ★ 2 sections"]
}

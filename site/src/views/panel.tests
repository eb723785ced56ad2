import test_tabs { css, open_tab }
import ../player {
  arrow_of, click_times, message, move_first_row_down, rows, seam_of, section_count,
}

with test_tabs

test "the list and the advice follow the fans" {
  tab = open_tab("/")
  expect rows(tab) == ["1 Pear no way out"]
  expect message(tab) == "Tap a corner of the cake to saw the wood there."

  tab.click("Split")
  expect rows(tab) == ["1 Pear aimed within its fan", "2 Cherry aimed within its fan"]
  expect tab.texts(css(".tally div")) == ["Sections 2", "Needs at least 2"]
  expect message(tab).starts_with("Every arrow is in its fan.")

  click_times(tab, "Turn the arrow clockwise", 3)
  expect tab.is_visible("Pull 105°") and arrow_of(tab, "pear") == "rotate(105)"
  expect rows(tab)[0] == "1 Pear aimed outside its fan"
  expect message(tab) == "Drag Pear's arrow into its fan."
  tab.press("a")
  expect rows(tab)[0] == "1 Pear aimed within its fan"

  tab.click("Slide the seam clockwise")
  expect rows(tab)[1] == "2 Cherry no way out"
  expect message(tab).starts_with("Cherry grips the cake")
}

test "the buttons work on the chosen section, and stop where a seam can't go" {
  tab = open_tab("/")
  expect tab.is_disabled("Remove seam")
  tab.click("Split")
  tab.click(css(".section[data-wood=cherry]"))
  click_times(tab, "Swing the seam counterclockwise", 6)
  expect seam_of(tab, "cherry") == "0,580 500,866"

  click_times(tab, "Slide the seam counterclockwise", 7)
  expect seam_of(tab, "cherry").starts_with("220,-540 ")
  expect tab.is_disabled("Slide the seam counterclockwise")

  tab.click("Remove seam")
  expect rows(tab) == ["1 Pear no way out"]
}

test "reordering renumbers the sections, on the board too" {
  tab = open_tab("/")
  tab.click("Split")
  move_first_row_down(tab, 1)
  expect rows(tab) == ["1 Cherry aimed within its fan", "2 Pear aimed within its fan"]
  expect tab.texts(css(".fan[data-wood=cherry] text")) == ["1"]
}

test "starting over can be undone, but Undo doesn't reach back to another cake" {
  tab = open_tab("/")
  tab.click("Split")
  tab.click("Start over")
  expect section_count(tab) == 1
  tab.click("Undo")
  expect section_count(tab) == 2
  tab.click("Lotus")
  expect tab.is_disabled("Undo") and tab.is_disabled("Redo")
}

test "the goal follows the cake, from one to the next" {
  tab = open_tab("/")
  for (name, goal) in [
    ("Autumn Crab", 7), ("Evening Star", 3), ("Lucky Fish", 5), ("Full Moon", 2),
  ] {
    tab.click(name)
    expect tab.texts(css(".tally div")) == ["Sections 1", "Needs at least {goal}"]
  }
}

import test_tabs { css, open_tab, wait }
import ../player {
  address_of, answer_in, arrow_of, attribute, blamed_edges, message, open_and_watch, open_on, rows,
  seam_of, what_next,
}
import ../samples {
  interlocked_cat, letter_c, misaimed_square, misordered_rabbit, moon_with_spare_seam, pinwheel,
  wedged_fish,
}

with test_tabs

test "just the stuck sections are marked, on the board and in the list, and not as damage" {
  tab = open_on(wedged_fish())
  _ = what_next(tab)
  expect tab.count(css("#board .stuck")) == 2
  for wood in ["cherry", "walnut"] {
    expect attribute(tab, "#board .stuck[data-wood={wood}]", "points")
      == attribute(tab, ".timber[data-wood={wood}]", "points")
  }

  expect tab.texts(css(".section:has(.stuck) .name")) == ["Cherry", "Walnut"]
  expect rows(tab)[1] == "2 Cherry stuck aimed within its fan"
  expect blamed_edges(tab) == [] and tab.count(css(".hint")) == 0

  // The peg at 35° is at 1,000 × (sin 35°, -cos 35°), and the seam is now at 40°.
  expect attribute(tab, ".new-seam", "d") == "M240,-170 574,-819"
  expect attribute(tab, ".old-peg", "cx") == "643"
}

test "a turn is shown by a second arrow" {
  tab = open_on(misaimed_square())
  _ = what_next(tab)
  expect attribute(tab, ".new-arrow", "transform")
    == attribute(tab, ".fan[data-wood=pear]", "transform") + " rotate(0)"
  expect arrow_of(tab, "pear") == "rotate(225)" and tab.count(css(".stuck")) == 0
}

test "a move is shown on the section's number" {
  tab = open_on(misordered_rabbit())
  _ = what_next(tab)
  expect tab.texts(css(".new-place text")) == ["3 → 2"]
  expect attribute(tab, ".new-place", "transform")
    == attribute(tab, ".fan[data-wood=walnut]", "transform")
}

test "a spare seam is shown where it is" {
  tab = open_on(moon_with_spare_seam())
  _ = what_next(tab)
  expect attribute(tab, ".spare-seam", "d") == "M580,0 1000,0"
}

test "a seam is moved or sawn just as it was marked" {
  tab = open_on(interlocked_cat())
  if each(false, true) { tab.click("Start over") }
  expect what_next(tab).contains("marked")
  marked = attribute(tab, ".new-seam", "d")
  tab.click("Do it")
  expect marked == "M" + seam_of(tab, "cherry") and tab.count(css(".step")) == 0
}

test "an answer takes the place of the advice, but leaves a verdict and its marks" {
  tab = open_on(wedged_fish())
  expect message(tab).starts_with("Every arrow is in its fan.")
  said = what_next(tab)
  expect message(tab) == ""

  // The board can't show a step while the mold is open.
  open_and_watch(tab)
  expect answer_in(tab) == ""
    and not tab.is_visible("Do it")
    and tab.count(css(".stuck, .step")) == 0
  tab.click("Close the mold")
  expect answer_in(tab) == said and message(tab).starts_with("Jammed!")
  expect blamed_edges(tab).size == 2 and tab.count(css(".step")) == 1
}

test "on a phone, the longest answer and the board are in view together" {
  set_time_limit(120s)
  tab = open_on(pinwheel())
  (width, height, is_scrolled) = each((320, 568, false), (360, 640, true), (844, 390, false))
  tab.resize(width, height)
  if is_scrolled { tab.focus("Start over") }
  expect what_next(tab).size > 120
  (board, answer) = (tab.bounding_box(css("#board")), tab.bounding_box(css(".answer")))
  for box in [board, answer] {
    expect box.y >= -1.0 and box.y + box.height <= F64(height) + 1.0
  }

  expect not board.overlaps(answer) and not tab.overflows_horizontally(css("html"))
}

test "on a phone, an answer leaves the caution in view" {
  tab = open_tab(address_of(letter_c))
  tab.resize(360, 640)
  wait(1s)
  _ = what_next(tab)
  caution = tab.bounding_box(css(".caution"))
  expect tab.bounding_box(css("#board")).y >= -1.0
  expect caution.y + caution.height <= tab.bounding_box(css(".answer")).y
}

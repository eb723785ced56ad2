// These all use the full moon, which has 16 corners. Its first seam is at the top, at (0, -580).
import test_tabs { css, open_tab }
import ./player {
  arrow_of, attribute, drag_along, move_to, press_at, rib_count, seam_of, section_count, tap_at,
}

with test_tabs

test "tapping a corner saws a seam there, and tapping it again takes it away" {
  tab = open_tab("/")
  tap_at(tab, 10, 590)
  expect seam_of(tab, "cherry") == "0,580 0,1000"
  expect arrow_of(tab, "pear") == "rotate(90)" and arrow_of(tab, "cherry") == "rotate(270)"
  tap_at(tab, 0, 580)
  expect section_count(tab) == 1
  tap_at(tab, 0, -580)
  expect section_count(tab) == 1
}

test "a fan has a rib for each direction that's permitted" {
  tab = open_tab("/")
  tap_at(tab, 0, 580)

  // The edges beside the seams slope by 4 in 22, or 10.3 degrees, so 80 to 100 degrees will do.
  expect rib_count(tab, "pear") == 5
  expect attribute(tab, ".fan[data-wood=pear] :nth-child(1 of .rib)", "transform") == "rotate(80)"
  expect attribute(tab, ".fan[data-wood=pear] :nth-child(5 of .rib)", "transform") == "rotate(100)"
  expect tab.count(css(".fan.outside")) == 0
}

test "dragging a seam's corner slides it round the cake, and the fans follow" {
  tab = open_tab("/")
  tap_at(tab, 0, 580)
  drag_along(tab, [(0, 580), (220, 540), (580, 0)])
  expect seam_of(tab, "cherry") == "580,0 1000,0"
  expect rib_count(tab, "pear") == 23 and rib_count(tab, "cherry") == 0
}

test "a seam can be drawn out from a corner, or swung by its peg, but never through another" {
  tab = open_tab("/")
  drag_along(tab, [(580, 0), (866, 500)])
  expect seam_of(tab, "cherry") == "580,0 866,500"
  drag_along(tab, [(866, 500), (940, -342), (-500, -866)])
  expect seam_of(tab, "cherry") == "580,0 940,-342"
}

test "a section is aimed by its arrow, by a tap on its fan, or by dragging its wood" {
  tab = open_tab("/")
  tap_at(tab, 0, 580)
  drag_along(tab, [(1130, 0), (868, -300)])
  expect arrow_of(tab, "pear") == "rotate(0)" and tab.count(css(".fan.outside")) == 1

  // A tap beside the fan only chooses the section.
  tap_at(tab, 968, 100)
  expect arrow_of(tab, "pear") == "rotate(0)"
  tap_at(tab, 1018, 26)
  expect arrow_of(tab, "pear") == "rotate(100)"
  drag_along(tab, [(-550, -550), (-850, -250)])
  expect arrow_of(tab, "cherry") == "rotate(225)"
}

test "a whole drag is one step for Undo, and a tap that changes nothing isn't one" {
  tab = open_tab("/")
  drag_along(tab, [(580, 0), (410, 410), (0, 580)])
  tap_at(tab, -550, -550)
  tab.press("ctrl+z")
  expect section_count(tab) == 1
  tab.press("ctrl+shift+z")
  expect seam_of(tab, "cherry") == "0,580 0,1000"
}

test "Escape, or Undo, in the middle of a drag leaves nothing behind" {
  tab = open_tab("/")
  press_at(tab, 580, 0)
  expect section_count(tab) == 2
  tab.press(each("escape", "ctrl+z"))
  move_to(tab, 0, 580)
  tab.pointer_up()
  expect section_count(tab) == 1
}

test "a second finger is ignored, and an interrupted touch changes nothing" {
  tab = open_tab("/")
  tab.finger_down(css("#board"), 580.0, 0.0)
  tab.finger_down(css("#board"), -580.0, 0.0, finger: 2)
  tab.finger_move(css("#board"), 0.0, 580.0, finger: 2)
  tab.finger_up(finger: 2)
  expect section_count(tab) == 2 and seam_of(tab, "cherry") == "580,0 1000,0"
  tab.cancel_touch()
  expect section_count(tab) == 1
}

test "a thirteenth section is refused, with the reason" {
  tab = open_tab("/")
  for (x, y) in [(220, -540), (410, -410), (540, -220), (580, 0), (540, 220), (410, 410)] {
    tap_at(tab, x, y)
    tap_at(tab, -x, y)
  }

  expect section_count(tab) == 12 and tab.is_visible("A mold can have at most 12 sections.")
}

test "going Back to the studio in the middle of a drag leaves nothing behind" {
  tab = open_tab("/?draw=cake")
  tab.click("Full Moon")
  press_at(tab, 580, 0)
  tab.back()
  tab.pointer_up()
  tab.forward()
  expect section_count(tab) == 1
}

test "a drag on either board ends when the address changes, from wherever to wherever" {
  addresses = [
    ("Full Moon", "/?cake=moon"), ("Lotus", "/?cake=lotus"), ("Draw a cake", "/?draw=cake"),
  ]
  (here, there) = (each(addresses), each(addresses))
  if here == there { return }
  tab = open_tab(there.1)
  tab.click(here.0)
  untouched = tab.texts(css(".tally, .count"))

  // The moon and the lotus both have a corner here.
  press_at(tab, 420, 450)
  move_to(tab, 420, 400)
  tab.back()
  tab.pointer_up()
  tab.forward()
  expect tab.texts(css(".tally, .count")) == untouched

  // A drag that was still held would swallow this press, or be kept by it.
  tap_at(tab, -420, 450)
  tab.press("ctrl+z")
  expect tab.texts(css(".tally, .count")) == untouched and tab.is_enabled("Redo")
}

import test_tabs { css, open_tab, role }

with test_tabs

test "the page opens on the full moon, in a solid mold whose fan is shut" {
  tab = open_tab("/")
  expect tab.is_visible(role(:group, "The mold for Full Moon"))
  expect tab.count(css(".timber")) == 1 and tab.count(css(".rib")) == 0
}

test "each cake has its own address, and Back returns to the one before" {
  tab = open_tab("/?cake=fish")
  expect tab.is_visible(role(:group, "The mold for Lucky Fish"))
  tab.click("Jade Rabbit")
  expect tab.is_visible(role(:group, "The mold for Jade Rabbit"))
    and tab.address() == "/?cake=rabbit"
  tab.back()
  expect tab.is_visible(role(:group, "The mold for Lucky Fish"))
}

test "the page fits a phone, with its main button in view" {
  tab = open_tab(each("/?cake=crab", "/?draw=cake"))
  tab.resize(360, 700)
  expect not tab.overflows_horizontally(css("html"))
  button = tab.bounding_box(css(".actions"))
  expect button.y + button.height <= 700.0 and not button.overlaps(tab.bounding_box(css("#board")))
}

test "random use never breaks the page" {
  set_time_limit(120s)
  tab = open_tab("/?cake=rabbit")
  tab.set_frame_rate(5)
  tab.run_random_steps(80)
}

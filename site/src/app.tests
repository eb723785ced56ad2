import test_tabs { css, open_tab, role }

with test_tabs

test "the page opens on the full moon, in a solid mold whose fan is shut" {
  tab = open_tab("/")
  expect tab.is_visible(role(:group, "The mold for Full Moon"))
  expect tab.count(css(".timber")) == 1 and tab.count(css(".rib")) == 0
}

test "each cake has its own address, and Back returns to the one before" {
  tab = open_tab("/?cake=fish")
  expect tab.is_visible(role(:group, "The mold for Lucky Fish"))
  tab.click("Jade Rabbit")
  expect tab.is_visible(role(:group, "The mold for Jade Rabbit"))
    and tab.address() == "/?cake=rabbit"
  tab.back()
  expect tab.is_visible(role(:group, "The mold for Lucky Fish"))
}

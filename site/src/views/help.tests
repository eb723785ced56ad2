import test_tabs { css, open_tab }

with test_tabs

test "the help opens, and keys pressed in it don't reach the game" {
  tab = open_tab("/")
  tab.click("How to play")
  tab.press("o")
  tab.click("Got it")
  expect tab.count(css("dialog")) == 0 and tab.is_visible("Open the mold")
}

test "the help tells of What next? and Do it" {
  tab = open_tab("/")
  tab.click("How to play")
  expect tab.has_text(css("dialog"), "What next?") and tab.has_text(css("dialog"), "Do it")
}

test "the help says that the opening goes on after a jam" {
  tab = open_tab("/")
  tab.click("How to play")
  expect tab.texts(css("dialog li"))
    .any(text => text.contains("jams") and text.contains("The opening goes on"))
}

test "on a phone, the help opens at its top" {
  tab = open_tab("/")
  tab.resize(360, 640)
  tab.click("How to play")
  expect tab.bounding_box(css("dialog h2")).y >= tab.bounding_box(css("dialog")).y
}

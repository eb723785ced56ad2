import test_tabs { BrowserTab, css, open_tab }
import ./player { attribute }

with test_tabs

fn press_keys(tab: BrowserTab, keys: Str) {
  for key in keys.words() { tab.press(key) }
}

fn outline(tab: BrowserTab) -> Text { attribute(tab, ".outline", "points") }

test "a cake can be drawn and baked with the keyboard alone" {
  tab = open_tab("/")
  tab.press_in("Draw a cake", "enter")
  tab.focus("How to play")
  press_keys(tab, "tab")
  expect tab.is_focused(css("#board"))

  press_keys(tab, "up up enter down down down right right shift+right enter")
  press_keys(tab, "left left left left enter")
  expect outline(tab) == "0,-100 110,50 -90,50"
  press_keys(tab, "tab enter")
  expect tab.texts(css("h2")) == ["My Cake"]
}

import test_tabs { css, open_tab }
import ./player { chosen_wood, click_times }

with test_tabs

test "after Remove seam, Split leaves the choice where it's shown" {
  tab = open_tab("/")
  click_times(tab, "Split", 2)
  tab.click("Remove seam")
  expect chosen_wood(tab) == "cherry"
  tab.click("Split")
  expect tab.texts(css(".section .name")) == ["Cherry", "Walnut", "Pear"]
  expect chosen_wood(tab) == "cherry" and tab.texts(css(".tools h3")) == ["Cherry"]
}

import test_tabs { css, open_tab, wait }
import ./player { message, open_and_watch, section_count }

with test_tabs

test "hints give one seam at a time, and then a mold that's perfect" {
  (cake, goal) = each(("rabbit", 4), ("crab", 7))
  tab = open_tab("/?cake={cake}")
  for given in 1..=goal {
    tab.click("Hint")
    wait(1s)
    expect tab.count(css(".hint")) == given and section_count(tab) == 1
  }

  tab.click("Solve it")
  open_and_watch(tab)
  expect message(tab).starts_with("Perfect! Unbroken, with {goal} sections.")
}

test "a hint for one cake never shows on another" {
  tab = open_tab("/?cake=star")
  tab.click("Hint")
  wait(each(0s, 1s))
  tab.click("Lotus")
  wait(1s)
  expect tab.count(css(".hint")) == 0
  tab.click("Hint")
  wait(1s)
  expect tab.count(css(".hint")) == 1
}

test "Hint is heard while the search for another cake's is still going" {
  tab = open_tab("/?cake=crab")
  tab.click("Hint")
  tab.click("Lotus")
  tab.click("Hint")
  wait(1s)
  expect tab.count(css(".hint")) == 1
}

test "hints outlast Start over and a visit to another cake, but not a reload" {
  tab = open_tab("/?cake=star")
  for _ in 0..2 {
    tab.click("Hint")
    wait(1s)
  }

  expect tab.count(css(".hint")) == 2
  for (label, shown) in [("Split", 2), ("Start over", 2), ("Lotus", 0), ("Evening Star", 2)] {
    tab.click(label)
    expect tab.count(css(".hint")) == shown
  }

  tab.reload()
  wait(1s)
  expect tab.count(css(".hint")) == 0
}

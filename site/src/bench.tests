import random
import test_tabs { BrowserTab, css, open_tab }
import ./player { chosen_wood, click_times, move_first_row_down, section_count }

with test_tabs

test "after Remove seam, Split leaves the choice where it's shown" {
  tab = open_tab("/")
  click_times(tab, "Split", 2)
  tab.click("Remove seam")
  expect chosen_wood(tab) == "cherry"
  tab.click("Split")
  expect tab.texts(css(".section .name")) == ["Cherry", "Walnut", "Pear"]
  expect chosen_wood(tab) == "cherry" and tab.texts(css(".tools h3")) == ["Cherry"]
}

type Move = split | remove_seam | start_over | reorder | turn | choose | undo | redo | other_cake

fn make_move(tab: BrowserTab, move: Move, edit rng: random.Rng) {
  match move {
    :split => if tab.is_enabled("Split") { tab.click("Split") }
    :remove_seam => if tab.is_enabled("Remove seam") { tab.click("Remove seam") }
    :start_over => tab.click("Start over")
    :reorder => move_first_row_down(tab, 1)
    :turn => tab.press("d")
    :choose => tab.click(css(".order li:nth-child({1 + rng.below(section_count(tab))}) .section"))
    :undo => tab.press("ctrl+z")
    :redo => tab.press("ctrl+shift+z")
    :other_cake => tab.click(["Lotus", "Full Moon"][rng.below(2)])
  }
}

test "an edit in either tab leaves the choice alone, unless it takes that section away" {
  set_time_limit(120s)
  tabs = [open_tab("/"), open_tab("/")]
  var rng = random.new(each(0..4)), mover = 0
  for _ in 0..50 {
    if rng.below(6) == 0 { mover = 1 - mover }
    move = if rng.below(3) == 0 { Move.split } else { Move.all[rng.below(Move.all.size)] }
    before = tabs.map(tab => chosen_wood(tab))
    make_move(tabs[mover], move, edit rng)
    if move is :choose | :undo | :redo | :other_cake { continue }

    for i, wood in before {
      is_left = tabs[i].count(css(".section[data-wood={wood}]")) == 1
      expect chosen_wood(tabs[i]) == wood or (not is_left and move is :remove_seam | :start_over)
    }
  }
}

test "after Undo or Start over has taken the chosen section, Split leaves the choice alone" {
  tab = open_tab("/")
  tab.click("Split")
  tab.click(css(".section[data-wood=cherry]"))
  tab.click(each("Undo", "Start over"))
  tab.click("Split")
  expect chosen_wood(tab) == "pear"
}

test "Undo of Remove seam brings the choice back with its section" {
  tab = open_tab("/")
  click_times(tab, "Split", 2)
  tab.click("Remove seam")
  tab.click("Undo")
  expect chosen_wood(tab) == "pear"
}

test "a look at the studio keeps the mold, and starts Undo afresh for any cake but the Full Moon" {
  (address, keeps_undo) = each(("/?cake=lotus", false), ("/?cake=moon", true), ("/", true))
  tab = open_tab(address)
  tab.click("Split")
  tab.click("Draw a cake")
  tab.back()
  expect section_count(tab) == 2 and tab.is_enabled("Undo") == keeps_undo
}

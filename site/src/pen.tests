import random
import test_tabs { BrowserTab, css, open_tab }
import ./player { attribute, drag_along, drawing, open_to_reshape, press_keys, tap_at }
import ./samples { square_outline }

with test_tabs

test "a cake can be drawn and baked with the keyboard alone" {
  tab = open_tab("/")
  tab.press_in("Draw a cake", "enter")
  tab.focus("How to play")
  press_keys(tab, "tab")
  expect tab.is_focused(css("#board"))

  press_keys(tab, "up up enter down down down right right shift+right enter")
  press_keys(tab, "left left left left enter")
  expect drawing(tab) == "0,-100 110,50 -90,50"
  press_keys(tab, "tab enter")
  expect tab.texts(css("h2")) == ["My Cake"]
}

test "the pen stays where a cake may be" {
  tab = open_tab("/?draw=cake")
  tab.focus(css("#board"))
  press_keys(tab, "right ".repeat(17) + "shift+right shift+right enter")
  expect attribute(tab, ".pen", "transform") == "translate(760,0)" and drawing(tab) == "750,0"
}

test "a drag by the pen is dropped by Escape, Tab or the mouse, and keeps no pointer out" {
  tab = open_tab("/?draw=cake")
  tab.focus(css("#board"))
  press_keys(tab, "enter space up up")
  expect drawing(tab) == "0,-100" and tab.count(css(".pen.down")) == 1

  press_keys(tab, each("escape", "tab", ""))
  tap_at(tab, 300, 300)
  expect drawing(tab) == "0,0 300,300" and tab.count(css(".pen.down")) == 0
}

test "the shortest drag with the pen is still a drag" {
  (to_corner, to_edge) = ("right ".repeat(6) + "down ".repeat(6), "down ".repeat(6))
  (keys, bottom) = each(
    (to_corner + "space shift+right space", "310,300"),
    (to_corner + "space shift+right shift+left space", "300,300"),
    (to_edge + "space shift+down space", "300,300 0,310"),
    ("space shift+right space", "300,300"),
  )
  tab = open_to_reshape(square_outline)
  tab.focus(css("#board"))
  press_keys(tab, keys)
  expect drawing(tab) == "-300,-300 300,-300 {bottom} -300,300"
}

test "a tap with the pen, or a shaky one with a mouse, takes a corner away" {
  tab = open_to_reshape(square_outline)
  tab.focus(css("#board"))
  press_keys(tab, "right ".repeat(6) + "down ".repeat(6))
  if each("enter", "space space", none) is some(keys) {
    press_keys(tab, keys)
  } else {
    drag_along(tab, [(300, 300), (310, 300)])
  }

  expect drawing(tab) == "-300,-300 300,-300 -300,300"
}

test "a key that can't move the pen past the ring leaves its press a tap" {
  tab = open_to_reshape("-30,-30 75,0 -30,30")
  tab.focus(css("#board"))
  press_keys(tab, "right ".repeat(15) + "space right space")
  expect drawing(tab) == "-300,-300 -300,300"
}

table Arrow | x: Int | y: Int | back: Str {
  left      | -1     | 0      | "right"
  right     | 1      | 0      | "left"
  up        | 0      | -1     | "down"
  down      | 0      | 1      | "up"
}

type Start = corner | edge | open

test "however little the pen wanders while it's down, it leaves what it holds where it ends" {
  set_time_limit(120s)
  start = each(Start.all)
  tab = open_to_reshape(match start {
    :corner => "-30,-30 30,-30 0,0"
    :edge => "-30,-30 30,-30 30,0 -30,0"
    :open => square_outline
  })

  before = drawing(tab)

  var rng = random.new(0)
  for _ in 0..20 {
    arrows = List.filled_by(1 + rng.below(5), _ => Arrow.all[rng.below(4)])
    tab.press_in(css("#board"), "space")
    for arrow in arrows { tab.press("shift+{arrow.name}") }
    tab.press(["space", "enter"][rng.below(2)])

    end = "{arrows.sum(arrow => arrow.x) * grid},{arrows.sum(arrow => arrow.y) * grid}"
    expect drawing(tab) == match start {
      :corner => "-300,-300 300,-300 {end}"
      :edge => "-300,-300 300,-300 300,0 {end} -300,0"
      :open => before
    }

    if drawing(tab) != before { tab.press("ctrl+z") }
    for arrow in arrows { tab.press("shift+{arrow.back}") }
  }
}

// Takes the pen from one point to another, in steps of 50.
fn walk(tab: BrowserTab, from: (Int, Int), to: (Int, Int)) {
  for _ in 0..(to.0 - from.0).abs() / 50 {
    tab.press(if to.0 > from.0 { "right" } else { "left" })
  }

  for _ in 0..(to.1 - from.1).abs() / 50 {
    tab.press(if to.1 > from.1 { "down" } else { "up" })
  }
}

test "the keys make the same outline as a pointer does, in any run of taps and drags" {
  set_time_limit(120s)
  (by_keys, by_pointer) = (open_tab("/?draw=cake"), open_tab("/?draw=cake", browser: "mouse"))
  by_keys.focus(css("#board"))

  var rng = random.new(each(0..3)), at = (0, 0)
  for _ in 0..14 {
    // Each leg of a drag is level or upright, as the pen's are.
    var path: List<(Int, Int)> = [(rng.below(3) * 200 - 200, rng.below(3) * 200 - 200)]
    for leg in 0..[0, 0, 1, 3][rng.below(4)] {
      (x, y) = path[leg]
      other = ((if leg % 2 == 0 { x } else { y }) + 400 + rng.below(2) * 200) % 600 - 200
      path.push(if leg % 2 == 0 { (other, y) } else { (x, other) })
    }

    drag_along(by_pointer, path)
    walk(by_keys, at, path[0])
    if path.size == 1 {
      by_keys.press("enter")
    } else {
      by_keys.press("space")
      for leg in 1..path.size { walk(by_keys, path[leg - 1], path[leg]) }
      by_keys.press("space")
    }

    at = path[path.size - 1]
    expect drawing(by_keys) == drawing(by_pointer)
  }
}

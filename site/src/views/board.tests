// These read the drawings back, for molds that are simple enough to work out by hand.
import test_tabs { css, open_tab, wait }
import ../player {
  attribute, blamed_edges, click_times, drag_along, move_to, open_and_watch, open_on, seam_of,
}
import ../rules/shapes { boot, clipping_mold, cup, mold_of, square }
import ../samples { mold_on }

with test_tabs

// The area of a path that's made of polygons, in squares of 100 by 100.
fn area(path: Str) -> F64 {
  var doubled = 0.0
  for polygon in path.replace("Z", "").split('M') {
    numbers =
      polygon.replace(",", " ").words().list().map(word => word.to_float() else panic("{word}"))
    for i in 0..numbers.size by 2 {
      next = (i + 2) % numbers.size
      doubled += numbers[i] * numbers[next + 1] - numbers[next] * numbers[i + 1]
    }
  }

  (doubled / 20_000.0).round_to(2)
}

test "a plug that's pulled sideways takes the cup's arm, and goes back without it" {
  tab = open_on(mold_of(cup(), [(4, 0, 9), (1, 68, 18), (5, 18, 54)]))
  open_and_watch(tab)
  expect area(attribute(tab, "#board > :nth-child(1 of .wound)", "d")) == 8.0
  expect area(attribute(tab, "#board > :nth-child(1 of .scrap) mask path", "d")) == 8.0
  expect attribute(tab, ".sliding[data-wood=cherry]", "transform") == "translate(0,0)"
  expect attribute(tab, ".sliding[data-wood=cherry]", "opacity") == "1"
  expect attribute(tab, "#board > :nth-child(1 of .scrap)", "transform") == "translate(200,0)"

  // The wood beyond then takes the base below the arm, and jams on the plug.
  expect area(attribute(tab, "#board > :nth-child(2 of .wound)", "d")) == 4.0
  expect area(attribute(tab, "#board > mask path", "d")) == 16.0
  expect attribute(tab, "#board > :nth-child(2 of .scrap)", "transform") == "translate(-200,0)"
  (wall, wood_beyond) = ("M100,-300 100,100", "M300,300 300,-300")
  expect blamed_edges(tab) == [wall, wood_beyond, wood_beyond, wall]
  expect tab.count(css(".lantern")) == 0
}

test "a section is drawn with all its carved edges, and so is the shadow where it tore the cake" {
  tab = open_on(mold_of(cup(), [(4, 0, 9), (1, 68, 18), (5, 18, 54)]))
  plug = "-100,-300 -342,-940 -259,-966 -174,-985 -87,-996 0,-1000 100,-300 100,100 -100,100"
  expect attribute(tab, ".timber[data-wood=cherry]", "points") == plug

  open_and_watch(tab)
  expect attribute(tab, ".shadow[data-wood=cherry]", "points") == plug
  expect attribute(tab, ".sliding[data-wood=cherry] .number path", "transform") == "rotate(90)"
}

test "pastry stays put, and nothing is blamed, until the face arrives" {
  // The third section's sawn side is 200 from the boot's leg, and slides 1,120 in all.
  tab = open_on(mold_of(boot(), [(4, 18, 36), (0, 64, 0), (3, 2, 54)]))
  open_and_watch(tab)
  tab.type("Replay", "2.4")
  expect attribute(tab, ".scrap", "transform") == "translate(0,0)" and blamed_edges(tab) == []
  tab.type("Replay", "2.5")
  expect attribute(tab, ".scrap", "transform") == "translate(-80,0)"
  expect blamed_edges(tab) == ["M100,100 174,-985"]
}

test "the chosen section's path is as wide as the section, and the handles are on the seams" {
  // The top quarter is 1,414 wide, and its path is drawn for 2,400.
  tab = open_on(mold_of(square(), [(0, 63, 0), (1, 9, 36)]))
  path = attribute(tab, ".pathway", "d")
  expect area(path) == 339.36 and path.starts_with("M-707,-707 -707,-3107 ")
  expect attribute(tab, "#board > :nth-child(2 of .seam-peg)", "cx") == "707"
  expect attribute(tab, "#board > :nth-child(2 of .seam-corner)", "cx") == "300"
}

test "the chosen section's catching edges are marked" {
  tab = open_tab("/?cake=heart")
  tab.click("Split")
  expect attribute(tab, ".catches", "d") == "M100,-440 0,-300M260,-520 100,-440"
}

test "the dashed marks and the path follow the chosen section, and its own arrow" {
  // Pear has the top and the right side, and goes left. Cherry has the others, and goes up.
  tab = open_on(mold_of(square(), [(0, 63, 54), (2, 27, 0)]))
  expect attribute(tab, ".catches", "d") == "M300,300 300,-300"

  tab.click(css(".section[data-wood=cherry]"))
  expect attribute(tab, ".catches", "d") == "M-300,300 300,300"
  expect attribute(tab, ".pathway", "d").starts_with("M300,300 300,-2100 707,-1693 707,707Z")

  click_times(tab, "Turn the arrow counterclockwise", 18)
  expect attribute(tab, ".catches", "d") == ""
}

test "a jam's mark waits for the section to get there, and stays as it slides back" {
  // The plug has 200 to go, and gets there halfway through the second turn.
  tab = open_on(mold_of(cup(), [(4, 0, 9), (1, 68, 18), (5, 18, 54)]))
  open_and_watch(tab)
  (wall, wood_beyond) = ("M100,-300 100,100", "M300,300 300,-300")

  tab.type("Replay", "1")
  expect blamed_edges(tab) == []
  tab.type("Replay", "1.48")
  expect attribute(tab, ".sliding[data-wood=cherry]", "transform") == "translate(192,0)"
  expect blamed_edges(tab) == [wall]
  tab.type("Replay", "1.5")
  expect attribute(tab, ".sliding[data-wood=cherry]", "transform") == "translate(200,0)"
  expect blamed_edges(tab) == [wall, wood_beyond]
  tab.type("Replay", "1.9")
  expect attribute(tab, ".sliding[data-wood=cherry]", "transform") == "translate(100,0)"
  expect blamed_edges(tab) == [wall, wood_beyond]
}

test "a face that only clips the tip of a needle is marked, once it gets there" {
  // The tip is 117 from the corner that clips it. The section has slid 114, and then 128.
  tab = open_on(clipping_mold())
  open_and_watch(tab)
  tab.type("Replay", "3.34")
  expect blamed_edges(tab) == []
  tab.type("Replay", "3.36")
  expect blamed_edges(tab) == ["M-1000,0 0,0"]
}

test "a seam's end can be dragged from under a mark" {
  outline = "0,-30 10,-30 10,-31 30,-31 30,30 0,30 -30,30 -30,-30"
  tab = open_on(mold_on(outline, [(10, -30, 0, 65), (30, 30, 135, 270)]))
  open_and_watch(tab)
  tab.click("Close the mold")
  expect blamed_edges(tab) == ["M100,-310 100,-300"]

  drag_along(tab, [(100, -300), (0, -300)])
  expect seam_of(tab, "pear").starts_with("0,-300 ") and blamed_edges(tab) == []
}

test "hovering over a corner shows the seam that a tap would saw" {
  tab = open_tab("/")
  move_to(tab, 570, 10)
  expect attribute(tab, ".next-seam", "d") == "M580,0 1000,0"
  move_to(tab, 0, 0)
  expect tab.count(css(".next-seam")) == 0
}

test "a hint goes once its seam is sawn, and a perfect opening hangs every lantern" {
  tab = open_tab("/")
  tab.click("Hint")
  wait(1s)
  tab.click("Hint")
  expect tab.count(css(".hint")) == 2
  tab.click("Solve it")
  expect tab.count(css(".hint")) == 0
  open_and_watch(tab)
  expect tab.count(css(".lantern")) == 8
}

// Openings that go on after a jam.
import test_tabs { BrowserTab, css, wait }
import ./player {
  attribute, blamed_edges, message, open_and_watch, open_on, rows, scores, what_next,
}
import ./rules/mold { Mold }
import ./rules/sawing
import ./samples { misordered_rabbit, mold_on }

with test_tabs

const ending = "Your seams will do. Change the order or turn an arrow."

fn jam_marks(tab: BrowserTab) -> Int { tab.count(css(".blame.jam")) }

fn offset_of(tab: BrowserTab, wood: Str) -> Text {
  attribute(tab, ".sliding[data-wood={wood}]", "transform")
}

fn expect_jammed_rabbit(tab: BrowserTab) {
  expect rows(tab) == [
    "1 Pear came away clean",
    "2 Cherry jammed",
    "3 Walnut came away clean",
    "4 Maple came away clean",
  ]
  expect message(tab) == "Jammed! Cherry ran into Walnut, which was still in place. {ending}"
  expect scores(tab) == [] and not tab.is_visible("Next cake") and tab.count(css(".lantern")) == 0
}

test "the sections after a jam come away, but the mold earns nothing" {
  tab = open_on(misordered_rabbit())
  open_and_watch(tab)
  expect_jammed_rabbit(tab)
  expect what_next(tab) == "Your seams will do. Move Walnut to place 2."
}

test "the replay covers every turn, and shows a jam from its own turn on" {
  tab = open_on(misordered_rabbit())
  open_and_watch(tab)
  expect attribute(tab, ".replay input", "max") == "4"
  marks = blamed_edges(tab)
  expect marks.size == 1 and jam_marks(tab) == 1

  tab.type("Replay", "2")
  expect offset_of(tab, "cherry") == "translate(0,0)" and blamed_edges(tab) == marks
  expect rows(tab) == [
    "1 Pear came away clean",
    "2 Cherry jammed",
    "3 Walnut still in place",
    "4 Maple still in place",
  ]
  expect message(tab) == "Easing the sections away…"

  tab.type("Replay", "1")
  expect blamed_edges(tab) == [] and tab.count(css("[data-tone=bad]")) == 0

  tab.type("Replay", "4")
  expect_jammed_rabbit(tab)
  expect offset_of(tab, "cherry") == "translate(0,0)" and blamed_edges(tab) == marks
}

test "a tear that comes after a jam is told before it" {
  tab = open_on(sawing.aim(misordered_rabbit(), 3, 180 / 5))
  open_and_watch(tab)
  expect message(tab)
    == "Torn! Maple tore off a crumb of the cake, with the edges marked in red. Cherry ran into Walnut, which was still in place. {ending}"
  expect rows(tab)[3] == "4 Maple tore the cake"
  expect attribute(tab, ".blame.hook", "d") == "M-70,410 -90,490" and jam_marks(tab) == 1
}

fn misordered_butterfly() -> Mold {
  mold_on("butterfly", [
    (46, 44, 155, 180), (-53, 28, 235, 270), (65, -38, 90, 115), (-56, -51, 320, 10),
  ])
}

test "two jams are both told, and stay marked on the closed mold" {
  tab = open_on(misordered_butterfly())
  open_and_watch(tab)
  expect message(tab)
    == "Jammed! Pear ran into Walnut, which was still in place. Walnut jammed too. {ending}"
  expect rows(tab)
    == ["1 Pear jammed", "2 Cherry came away clean", "3 Walnut jammed", "4 Maple came away clean"]
  marks = blamed_edges(tab)
  expect marks.size == 2 and jam_marks(tab) == 2

  tab.click("Close the mold")
  expect blamed_edges(tab) == marks
}

test "two sections that jam on each other are both told, and have their marks on one seam" {
  tab = open_on(mold_on("moon", [(0, -58, 0, 100), (58, 0, 90, 85), (0, 58, 180, 270)]))
  open_and_watch(tab)
  expect message(tab)
    == "Jammed! Pear ran into Cherry, which was still in place. Cherry jammed too. {ending}"
  expect rows(tab) == ["1 Pear jammed", "2 Cherry jammed", "3 Walnut came away clean"]
  expect blamed_edges(tab) == ["M580,0 1000,0", "M1000,0 580,0"]
}

test "a mold that's closed early keeps the jams so far, and has no verdict" {
  tab = open_on(misordered_butterfly())
  (watched, jams) = each((0ms, 0), (1500ms, 1), (3s, 2))
  tab.click("Open the mold")
  wait(watched)
  tab.click("Close the mold")
  wait(5s)
  expect jam_marks(tab) == jams and message(tab).starts_with("Every arrow") and scores(tab) == []

  tab.click("Turn the arrow clockwise")
  expect blamed_edges(tab) == []
}

test "a mold that's closed early with only a tear keeps no marks" {
  tab = open_on(mold_on("heart", [(0, -30, 0, 90)]))
  tab.click("Open the mold")
  wait(700ms)
  expect not blamed_edges(tab).is_empty()
  tab.click("Close the mold")
  expect blamed_edges(tab) == []
}

test "the crab's three jams all show in one opening, and at once with reduced motion" {
  tab = open_on(mold_on("crab", [
    (72, 16, 100, 110), (-43, -41, 330, 5), (-72, 16, 255, 330), (-47, 58, 215, 250),
    (56, 28, 110, 130), (5, -15, 350, 355), (43, -41, 20, 40),
  ]))
  if each(false, true) {
    tab.set_reduced_motion(true)
    tab.click("Open the mold")
  } else {
    open_and_watch(tab)
  }

  expect message(tab)
    == "Jammed! Pear ran into Jujube, which was still in place. Cherry and Elm jammed too. {ending}"
  expect rows(tab) == [
    "1 Pear jammed",
    "2 Cherry jammed",
    "3 Walnut came away clean",
    "4 Maple came away clean",
    "5 Jujube came away clean",
    "6 Elm jammed",
    "7 Teak came away clean",
  ]
  expect jam_marks(tab) == 3
}

test "a section that tears and then jams goes back without its scrap" {
  outline = "-50,-50 50,-50 50,-30 0,-30 0,50 -50,50"
  tab = open_on(mold_on(outline, [(-50, -50, 330, 180), (50, -50, 30, 90), (-50, 50, 210, 270)]))
  open_and_watch(tab)
  expect message(tab)
    == "Torn! Pear tore off 33% of the cake, with the edges marked in red. Pear ran into Cherry, which was still in place. {ending}"
  expect rows(tab)
    == ["1 Pear tore, then jammed", "2 Cherry came away clean", "3 Walnut came away clean"]
  expect blamed_edges(tab) == ["M500,-500 -500,-500", "M0,-300 500,-300"]
  expect offset_of(tab, "pear") == "translate(0,0)"
  expect attribute(tab, ".scrap", "transform") == "translate(0,200)"

  tab.type("Replay", "0.5")
  expect offset_of(tab, "pear") == "translate(0,200)"
}

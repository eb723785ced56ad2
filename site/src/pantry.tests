import random
import test_tabs { BrowserTab, css, open_blank_tab, open_tab }
import ./player { click_times, open_and_watch, rows, scores, seam_of, section_count }

with test_tabs

test "each cake keeps its own mold, across a reload" {
  tab = open_tab("/")
  click_times(tab, "Split", 2)
  tab.click("Undo")
  tab.click("Lotus")
  expect section_count(tab) == 1
  tab.click("Full Moon")
  expect section_count(tab) == 2
  tab.reload()
  expect section_count(tab) == 2 and seam_of(tab, "cherry") == "0,580 0,1000"
}

test "the shelf keeps the best success, and no failure" {
  tab = open_tab("/")
  open_and_watch(tab)
  expect scores(tab) == [] and not tab.is_visible("Next cake")

  tab.click("Close the mold")
  click_times(tab, "Split", 2)
  open_and_watch(tab)
  expect scores(tab) == ["Full Moon ✓ 3 sections"]

  tab.click("Undo")
  open_and_watch(tab)
  expect scores(tab) == ["Full Moon ★ 2 sections"]

  tab.click("Redo")
  open_and_watch(tab)
  tab.click("Next cake")
  expect tab.texts(css("h2")) == ["Sweetheart"]
  tab.reload()
  expect scores(tab) == ["Full Moon ★ 2 sections"]
}

test "a jam isn't a success, though it leaves the cake unharmed" {
  tab = open_tab("/")
  click_times(tab, "Split", 2)
  click_times(tab, "Turn the arrow clockwise", 11)
  open_and_watch(tab)
  expect rows(tab)[0] == "1 Pear jammed"
  expect scores(tab) == [] and not tab.is_visible("Next cake") and tab.count(css(".lantern")) == 0
}

test "two tabs that work on different cakes both keep their work" {
  (first, second) = (open_tab("/"), open_tab("/?cake=star"))
  first.click("Split")
  click_times(second, "Split", 2)
  open_and_watch(first)
  expect scores(second) == ["Full Moon ★ 2 sections"]
  first.click("Evening Star")
  expect section_count(first) == 3
}

test "a tab that was left open on a cake doesn't wipe out what another has made of it" {
  (first, second) = (open_tab("/"), open_tab("/"))
  click_times(first, "Split", 3)
  second.click("Turn the arrow clockwise")
  first.reload()
  expect section_count(first) == 4
}

type Move = split | start_over | undo | other_cake | reload

// What one tab is looking at, and the numbers of sections that its Undo would bring back.
data Visitor { cake: Int = 0, undoable: List<Int> = [] }

test "every tab works on the latest mold, and undoes only its own changes" {
  set_time_limit(120s)
  tabs = [open_tab("/"), open_tab("/")]
  var rng = random.new(each(0..4)), counts = [1, 1], visitors = [Visitor {}, Visitor {}]
  for _ in 0..40 {
    (mover, move) = (rng.below(2), Move.all[rng.below(Move.all.size)])
    other = 1 - mover
    (tab, cake) = (tabs[mover], visitors[mover].cake)
    before = counts[cake]
    match move {
      :split => {
        if tab.is_disabled("Split") { continue }
        tab.click("Split")
        counts[cake] += 1
      }
      :start_over => {
        tab.click("Start over")
        counts[cake] = 1
      }
      :undo => {
        tab.press("ctrl+z")
        counts[cake] = visitors[mover].undoable.pop() else before
      }
      :other_cake => {
        tab.click(["Lotus", "Full Moon"][cake])
        visitors[mover] = Visitor { cake: 1 - cake }
      }
      :reload => {
        tab.reload()
        visitors[mover] = Visitor { cake }
      }
    }

    if counts[cake] != before {
      if move != :undo { visitors[mover].undoable.push(before) }
      if visitors[other].cake == cake { visitors[other].undoable.clear() }
    }

    for i, visitor in visitors {
      expect section_count(tabs[i]) == counts[visitor.cake]
      expect tabs[i].is_disabled("Undo") == visitor.undoable.is_empty()
    }
  }
}

test "saved seams that don't fit the cake are dropped" {
  tab = open_blank_tab()
  (corner, count) = each((8, 2), (16, 1), (0, 1))
  seams = `[{"wood":"pear","corner":0,"peg":0,"pull":0},{"wood":"oak","peg":36,"pull":0,"corner":`
  tab.store(
    :local,
    "out-of-the-mold",
    `{"progress":{"moon":{"sections":` + seams + "{corner}" + "}]}}}",
  )
  tab.visit("/")
  expect section_count(tab) == count
}

test "the game goes on when nothing can be saved" {
  tab = open_tab("/")
  tab.set_storage_full(true)
  tab.click("Split")
  open_and_watch(tab)
  expect rows(tab) == ["1 Pear came away clean", "2 Cherry came away clean"]
}

test "a mold that couldn't be saved stays on the bench when another tab saves something else" {
  (first, second) = (open_tab("/"), open_tab("/?cake=star"))
  first.set_storage_full(true)
  first.click("Split")
  first.set_storage_full(false)
  second.click("Split")
  expect section_count(first) == 2
}

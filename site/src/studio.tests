import random
import test_tabs { BrowserTab, css, open_blank_tab, open_tab, wait }
import ./player {
  address_of, click_times, drag_along, drawing, message, move_to, notices, open_and_watch,
  open_to_reshape, press_at, press_keys, red_edges, section_count, tap_at,
}
import ./rules/shapes { spiral }
import ./samples { cake_of, outline_of }

with test_tabs

const old_cake = address_of("0,-30 30,30 -30,30", name: "Old")

fn open_studio() -> BrowserTab {
  tab = open_tab("/")
  tab.click("Draw a cake")
  tab
}

test "a cake can be drawn by hand, named, baked and freed" {
  tab = open_studio()
  expect tab.is_disabled("Bake it")
  drag_along(tab, [(-300, -300), (0, -305), (300, -300), (300, 300), (-300, 300), (-300, -280)])
  expect drawing(tab) == "-300,-300 300,-300 300,300 -300,300"
  wait(1s)
  expect message(tab) == "Ready to bake. It will need at least 2 sections."
  expect tab.texts(css(".count")) == ["4 of 80 corners"]

  // The name has the letters of the game's shortcuts in it, and some that an address has to escape.
  tab.type("Name", "Dad & Bao #1")
  tab.click("Bake it")
  expect tab.texts(css("h2")) == ["Dad & Bao #1"]
  tab.click("Split")
  open_and_watch(tab)
  expect tab.texts(css("nav a[aria-current]")) == ["Dad & Bao #1 ★ 2 sections"]
}

test "edges that cross are marked, and can't be baked until they're parted" {
  tab = open_studio()
  for (x, y) in [(-300, -300), (300, -300), (-300, 300), (400, 300)] { tap_at(tab, x, y) }
  expect red_edges(tab) == "M300,-300 -300,300M400,300 -300,-300"
  tab.press_in("Name", "enter")
  expect tab.is_disabled("Bake it") and tab.texts(css("h2")) == ["Draw a cake"]

  drag_along(tab, [(400, 300), (-600, 0)])
  expect red_edges(tab) == "" and tab.is_enabled("Bake it")
}

test "a cake that no mold could free has its trapped edges marked" {
  tab = open_to_reshape(outline_of(spiral()))
  expect message(tab).starts_with("No mold can free this cake.") and tab.is_disabled("Bake it")
  expect red_edges(tab).starts_with("M100,-100 100,0M100,0 -100,0M")
}

test "the studio gives the same goal as the bench" {
  tab = open_to_reshape(outline_of(cake_of("crab")))
  wait(1s)
  expect message(tab) == "Ready to bake. It will need at least 7 sections."
}

test "Undo and Escape act on the drawing, and the keys leave the mold alone" {
  tab = open_tab("/")
  tab.click("Split")
  tab.click("Draw a cake")
  for (x, y) in [(0, -300), (300, 300), (-300, 300)] { tap_at(tab, x, y) }
  tab.click("Clear")
  expect drawing(tab) == ""
  tab.press("ctrl+z")

  press_at(tab, 0, -300)
  move_to(tab, 0, -600)
  tab.press("escape")
  tab.pointer_up()
  expect drawing(tab) == "0,-300 300,300 -300,300"

  tab.press("o")
  tab.click("Full Moon")
  expect section_count(tab) == 2 and tab.is_visible("Open the mold")
  tab.back()
  expect drawing(tab) == "0,-300 300,300 -300,300"
}

// It has 80 corners, and all but two are along its top.
fn full_outline() -> Text {
  List.filled_by(78, i => "{i - 39},-30 ").join("") + "38,30 -39,30"
}

type Attempt = drag | tap | pen_drag | pen_tap

test "with no room for a corner, a tap or a drag on an edge only says so" {
  tab = open_to_reshape(full_outline())
  before = drawing(tab)
  tab.focus(css("#board"))
  match each(Attempt.all) {
    :drag => drag_along(tab, [(0, 300), (0, 550), (250, 550)])
    :tap => tap_at(tab, 0, 300)
    :pen_drag => {
      press_keys(
        tab,
        "down ".repeat(6) + "space " + "down ".repeat(5) + "right ".repeat(5) + "space",
      )
    }
    :pen_tap => press_keys(tab, "down ".repeat(6) + "enter")
  }

  expect drawing(tab) == before and tab.count(css(".pen.down")) == 0
  expect notices(tab) == ["There's no room for another corner. A cake can have at most 80."]

  // The only step for Undo is Reshape's.
  tab.click("Undo")
  expect drawing(tab) == ""
  tab.click("Redo")
  tab.reload()
  expect drawing(tab) == before
}

test "with no room for a corner, a tap in the open does nothing, and says nothing" {
  tab = open_to_reshape(full_outline())
  before = drawing(tab)
  tap_at(tab, 0, 550)
  expect drawing(tab) == before and notices(tab) == []

  // The only step for Undo is Reshape's.
  tab.click("Undo")
  expect drawing(tab) == "" and tab.is_disabled("Undo")
}

test "with no room for a corner, one can still be moved or taken away, or a new outline drawn" {
  tab = open_to_reshape(full_outline())
  before = drawing(tab)
  drag_along(tab, [(380, 300), (380, 400)])
  expect drawing(tab) == before.replace("380,300", "380,400")
  tab.click("Undo")

  tap_at(tab, 0, -300)
  drag_along(tab, [(0, 300), (0, 550), (250, 550)])
  expect drawing(tab) == before.replace(" 0,-300", "").replace("380,300", "380,300 250,550")
  expect tab.texts(css(".count")) == ["80 of 80 corners"]
  click_times(tab, "Undo", 2)

  drag_along(tab, [(0, 450), (0, 650), (250, 650)])
  expect drawing(tab) == "250,650 0,650 0,450" and notices(tab) == []
}

test "baking the same outline again renames the cake" {
  tab = open_tab(old_cake)
  tab.click("Reshape")
  expect tab.value("Name") == "Old"
  tab.type("Name", "New")
  tab.click("Bake it")
  expect tab.texts(css("nav a"))[9..] == ["New"]
}

test "a drawing and its name outlast a reload" {
  tab = open_studio()
  for (x, y) in [(0, -300), (300, 300), (-300, 300)] { tap_at(tab, x, y) }
  tab.type("Name", "Mine")
  tab.reload()
  expect drawing(tab) == "0,-300 300,300 -300,300" and tab.value("Name") == "Mine"
}

test "Undo brings back the drawing that Reshape replaced, with its name" {
  tab = open_tab(old_cake)
  tab.click("Draw a cake")
  tap_at(tab, 100, 100)
  tab.type("Name", "Mine")
  tab.click("Old")
  tab.click("Reshape")
  tab.click("Undo")
  expect drawing(tab) == "100,100" and tab.value("Name") == "Mine"
}

test "a saved drawing that's beyond a cake's limits is dropped" {
  tab = open_blank_tab()
  (saved, count) = each(("0,0 76,0 0,9", 3), ("0,0 77,0 0,9", 0), ("1,1 ".repeat(81), 0), ("?", 0))
  tab.store(:local, "out-of-the-mold-draft", `{"name":"Mine","outline":"` + saved + `"}`)
  tab.visit("/?draw=cake")
  expect tab.texts(css(".count")) == ["{count} of 80 corners"] and tab.value("Name") == "Mine"
}

test "a cake can be drawn and baked when nothing can be saved" {
  tab = open_studio()
  tab.set_storage_full(true)
  for (x, y) in [(0, -300), (300, 300), (-300, 300)] { tap_at(tab, x, y) }
  tab.type("Name", "Mine")
  tab.click("Bake it")
  expect tab.texts(css("h2")) == ["Mine"]
}

type Move = tap | rename | clear | reshape | undo | reload | other_tab

fn work_in(tab: BrowserTab) -> (Text, Text) { (tab.value("Name"), drawing(tab)) }

test "whatever is done in the studio is kept, and Undo brings back whatever it replaced" {
  set_time_limit(120s)
  tabs = [open_tab(old_cake), open_studio()]
  tabs[0].click("Draw a cake")

  var rng = random.new(each(0..4)), mover = 0, was_typing = false
  var undoable = [List<(Text, Text)>(), List<(Text, Text)>()]
  for step in 0..40 {
    (tab, move) = (tabs[mover], Move.all[rng.below(Move.all.size)])
    before = work_in(tab)
    match move {
      :tap => tap_at(tab, rng.below(1000) - 500, rng.below(1000) - 500)
      :rename => tab.type("Name", "Cake {step}")
      :clear => tab.click("Clear")
      :reshape => {
        tab.click("Old")
        tab.click("Reshape")
      }
      :undo => {
        if tab.is_enabled("Undo") { tab.click("Undo") }
        expect work_in(tab) == (undoable[mover].pop() else before)
      }
      :reload => {
        tab.reload()
        expect work_in(tab) == before
        undoable[mover].clear()
        was_typing = false
      }
      :other_tab => mover = 1 - mover
    }

    expect work_in(tabs[0]) == work_in(tabs[1])
    if work_in(tab) == before { continue }

    // Typing a name is one step, however many letters it takes.
    is_same_step = move == :rename and was_typing and not undoable[mover].is_empty()
    if move != :undo and not is_same_step { undoable[mover].push(before) }
    undoable[1 - mover].clear()
    was_typing = move == :rename
  }
}

import json
import random
import test_tabs { BrowserTab, css, open_blank_tab, open_tab, wait }
import ./player { message, open_and_watch }
import ./rules/fewest { Survey }
import ./rules/opening { comes_out_whole }
import ./rules/outline_text { read_cake, write_outline }
import ./rules/shapes { at, random_cake, random_crescent, sections }
import ./rules/solver { solve }

with test_tabs

// It needs at least 6 sections, and no mold frees it.
const letter_c =
  "49,34 7,60 -40,45 -60,0 -40,-45 7,-60 49,-34 26,-18 4,-32 -21,-24 -32,0 -21,24 4,32 26,18"

// It needs at least 4 sections. The search finds no mold, but one of 5 frees it.
const thin_c = """
  34,49 10,59 -16,58 -39,46 -54,25 -60,0 -54,-25 -39,-46 -16,-58 10,-59 34,-49 28,-39 8,-47 -12,-46
  -31,-37 -44,-20 -48,0 -44,20 -31,37 -12,46 8,47 28,39
  """

// Both of these need at least 5 sections, and can be done in 5. The search only finds the second's.
const tight_c = "42,42 -9,59 -53,27 -53,-27 -9,-59 42,-42 28,-28 -6,-40 -36,-18 -36,18 -6,40 28,28"

const open_c =
  "34,49 -15,58 -54,25 -60,0 -54,-25 -15,-58 34,-49 18,-26 -8,-31 -29,-14 -29,14 -8,31 18,26"

const square = "-30,-30 30,-30 30,30 -30,30"

const looking = "Looking for a mold…"
const caution_for_c = "No mold with 6 sections has turned up. It may need more, or be impossible."

fn link_to(outline: Str) -> Text { "/?outline=" + outline.words().list().join("%20") }

// Each row has a seam's corner, its peg in degrees and its pull in degrees.
fn open_with_mold(outline: Str, rows: [(Int, Int, Int, Int)]) -> BrowserTab {
  corners = (read_cake(outline) else panic("the outline isn't sound")).corners()
  mold = sections(rows.map(((x, y, peg, pull)) => {
    (corners.find(at(x * 10, y * 10)) else panic("there's no such corner"), peg / 5, pull / 5)
  }))

  tab = open_blank_tab()
  progress = `{"` + write_outline(corners) + `":{"sections":` + json.encode(mold) + "}}"
  tab.store(:local, "out-of-the-mold", `{"progress":` + progress + "}")
  tab.visit(link_to(outline))
  tab
}

fn caution(tab: BrowserTab) -> Text { tab.texts(css(".caution")).join(" ") }

test "a cake that no mold frees has a caution on the bench and in the studio, and still bakes" {
  tab = open_tab(link_to(letter_c))
  wait(1s)
  expect caution(tab) == caution_for_c
  expect message(tab) == "Tap a corner of the cake to saw the wood there."

  tab.click("Reshape")
  wait(1s)
  expect message(tab) == caution_for_c
  expect tab.attribute(css(".message"), "data-tone") == "caution"
  tab.type("Name", "Letter C")
  tab.click("Bake it")
  expect tab.texts(css("h2")) == ["Letter C"]
}

test "a cake that's been freed with more sections than the least isn't asked for fewer" {
  tab = open_with_mold(thin_c, [
    (34, 49, 135, 220), (-39, -46, 275, 35), (-31, -37, 80, 100), (28, -39, 65, 115),
    (-48, 0, 110, 65),
  ])
  open_and_watch(tab)
  expect message(tab) == "Unbroken! That took 5 sections."

  shorter = "No mold with 4 sections has turned up. It may need more."
  expect caution(tab) == shorter
  tab.reload()
  wait(1s)
  expect caution(tab) == shorter
  tab.click("Reshape")
  wait(1s)
  expect message(tab) == shorter
}

fn ready_for(goal: Int) -> Text { "Ready to bake. It will need at least {goal} sections." }

fn caution_for(goal: Int) -> Text {
  "No mold with {goal} sections has turned up. It may need more, or be impossible."
}

test "a cake is ready just when a mold of that many sections frees it, and else has a caution" {
  set_time_limit(120s)
  var tones = Set<Text>()
  for seed in 0..30 {
    cake = if seed % 3 == 0 { random_cake(u32(seed)) } else { random_crescent(u32(seed)) }
    goal = Survey(cake).fewest_sections()
    is_freed = solve(cake) is some(mold) and comes_out_whole(mold) and mold.sections.size == goal
    (on_bench, in_studio) = match goal {
      none => ("", "No mold can free this cake. Some of the wood has no straight way out.")
      some(count) if is_freed => ("", ready_for(count))
      some(count) => (caution_for(count), caution_for(count))
    }

    tab = open_tab(link_to(write_outline(cake.corners())), browser: "{seed}")
    wait(1s)
    expect caution(tab) == on_bench
    tab.click("Reshape")
    wait(1s)
    expect message(tab) == in_studio and tab.is_enabled("Bake it") == (goal is not none)
    tones.add(tab.attribute(css(".message"), "data-tone") else "")
    tab.close()
  }

  expect tones.size == 3
}

// What the page should come to say of a cake. Each has its own number of corners, which tells it
// from the others in the studio.
table Sample | outline: Str | corners: Int | goal: Int | is_found: Bool {
  square     | square       | 4            | 2         | true
  letter_c   | letter_c     | 14           | 6         | false
  tight_c    | tight_c      | 12           | 5         | false
  open_c     | open_c       | 13           | 5         | true
}

// Whether what's said fits the cake that's shown beside it. Until its search has ended, nothing
// has to be said.
fn speaks_of_own_cake(tab: BrowserTab, has_waited: Bool) -> Bool {
  if tab.texts(css("h2")) == ["Draw a cake"] {
    corners = tab.count(css(".easel .corner"))
    drawn = Sample.all.first_where(it => it.corners == corners) else return corners == 0
    right = if drawn.is_found { ready_for(drawn.goal) } else { caution_for(drawn.goal) }
    return message(tab) == right or (not has_waited and message(tab) == looking)
  }

  baked = Sample.from_name(tab.texts(css("h2")).join("")) else return caution(tab) == ""
  expected = if baked.is_found { "" } else { caution_for(baked.goal) }
  caution(tab) == expected or (not has_waited and caution(tab) == "")
}

type Move = shelf | house_cake | reshape | bake | undo | redo | reload | hint | other_tab

fn click_if_there(tab: BrowserTab, label: Str) {
  if tab.is_visible(label) and tab.is_enabled(label) { tab.click(label) }
}

test "what's said of one outline is never shown for another, however quickly the player moves on" {
  set_time_limit(120s)
  tabs = [open_blank_tab(), open_tab("/?draw=cake")]
  for sample in Sample.all {
    tabs[0].visit("{link_to(sample.outline)}&name={sample.name}")
    tabs[0].click("Reshape")
  }

  var rng = random.new(each(0..4)), mover = 0
  for _ in 0..50 {
    (tab, move) = (tabs[mover], Move.all[rng.below(Move.all.size)])
    sample = Sample.all[rng.below(Sample.all.size)]

    // In a test, a search takes 10 ms.
    pause = [0ms, 0ms, 6ms, 1s][rng.below(4)]
    always(
      () => tabs.all(it => speaks_of_own_cake(it, false)),
      () => {
        match move {
          :shelf => tab.click(sample.name)
          :house_cake => tab.click("Lotus")
          :reshape => {
            tab.click(sample.name)
            tab.click("Reshape")
          }
          :bake => click_if_there(tab, "Bake it")
          :undo | :redo => {
            tab.click("Draw a cake")
            click_if_there(tab, if move == :undo { "Undo" } else { "Redo" })
          }
          :reload => tab.reload()
          :hint => click_if_there(tab, "Hint")
          :other_tab => {}
        }

        wait(pause)
      },
    )

    if move == :other_tab { mover = 1 - mover }
    if pause == 1s { expect tabs.all(it => speaks_of_own_cake(it, true)) }
  }
}

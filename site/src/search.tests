import random
import test_tabs { BrowserTab, css, open_blank_tab, open_tab, wait }
import ./player {
  address_of, caution, click_times, message, move_to, open_and_watch, open_on, open_to_reshape,
  press_at, tap_at,
}
import ./rules/fewest { Survey }
import ./rules/release { comes_out_whole }
import ./rules/shapes { random_cake, random_crescent }
import ./rules/solver { solve }
import ./samples { dovetail, letter_c, mold_on, outline_of, square_outline }

with test_tabs

// It needs at least 4 sections. The search finds no mold, but one of 5 frees it.
const thin_c = """
  34,49 10,59 -16,58 -39,46 -54,25 -60,0 -54,-25 -39,-46 -16,-58 10,-59 34,-49 28,-39 8,-47 -12,-46
  -31,-37 -44,-20 -48,0 -44,20 -31,37 -12,46 8,47 28,39
  """

// Both of these need at least 5 sections, and can be done in 5. The search only finds the second's.
const tight_c = "42,42 -9,59 -53,27 -53,-27 -9,-59 42,-42 28,-28 -6,-40 -36,-18 -36,18 -6,40 28,28"

const open_c =
  "34,49 -15,58 -54,25 -60,0 -54,-25 -15,-58 34,-49 18,-26 -8,-31 -29,-14 -29,14 -8,31 18,26"

const looking = "Looking for a mold…"
const caution_for_c = "No mold with 6 sections has turned up. It may need more, or be impossible."

test "a cake that no mold frees has a caution on the bench and in the studio, and still bakes" {
  tab = open_tab(address_of(letter_c))
  wait(1s)
  expect caution(tab) == caution_for_c
  expect message(tab) == "Tap a corner of the cake to saw the wood there."

  tab.click("Reshape")
  wait(1s)
  expect message(tab) == caution_for_c
  expect tab.attribute(css(".message"), "data-tone") == "caution"
  tab.type("Name", "Letter C")
  tab.click("Bake it")
  expect tab.texts(css("h2")) == ["Letter C"]
}

test "a cake that's been freed with more sections than the least isn't asked for fewer" {
  tab = open_on(mold_on(thin_c, [
    (34, 49, 135, 220), (-39, -46, 275, 35), (-31, -37, 80, 100), (28, -39, 65, 115),
    (-48, 0, 110, 65),
  ]))
  open_and_watch(tab)
  expect message(tab) == "Unbroken! That took 5 sections."

  shorter = "No mold with 4 sections has turned up. It may need more."
  expect caution(tab) == shorter
  tab.reload()
  wait(1s)
  expect caution(tab) == shorter
  tab.click("Reshape")
  wait(1s)
  expect message(tab) == shorter
}

fn ready_for(goal: Int) -> Text { "Ready to bake. It will need at least {goal} sections." }

fn caution_for(goal: Int) -> Text {
  "No mold with {goal} sections has turned up. It may need more, or be impossible."
}

test "a square comes to be ready, and is asked for fewer sections with no seam given away" {
  tab = open_tab("/?draw=cake")
  for (x, y) in [(-300, -300), (300, -300), (300, 300), (-300, 300)] { tap_at(tab, x, y) }
  expect message(tab) == looking and tab.is_enabled("Bake it")
  wait(1s)
  expect message(tab) == "Ready to bake. It will need at least 2 sections."

  tab.click("Bake it")
  wait(1s)
  expect caution(tab) == "" and tab.count(css(".hint")) == 0
  click_times(tab, "Split", 2)
  open_and_watch(tab)
  expect message(tab) == "Unbroken! That took 3 sections. Can you get it down to 2?"
  tab.click("Hint")
  expect tab.count(css(".hint")) == 1
}

test "only one of the nine cakes is asked for fewer sections before any search has ended" {
  (address, question) = each(("/", " Can you get it down to 2?"), (address_of(square_outline), ""))
  tab = open_tab(address)
  click_times(tab, "Split", 2)
  tab.click("Open the mold")
  tab.type("Replay", "3")
  expect message(tab) == "Unbroken! That took 3 sections.{question}" and caution(tab) == ""
  wait(1s)
  expect message(tab) == "Unbroken! That took 3 sections. Can you get it down to 2?"
}

fn open_tight_c_with_best_mold() -> BrowserTab {
  open_on(mold_on(tight_c, [
    (-53, -27, 240, 290), (-36, -18, 70, 85), (-36, 18, 110, 70), (42, 42, 175, 180),
    (42, -42, 20, 110),
  ]))
}

test "a player who meets the goal confirms the cake, even if nothing can be saved" {
  tab = open_tight_c_with_best_mold()
  tab.set_storage_full(each(false, true))
  wait(1s)
  expect caution(tab) == caution_for(5)
  open_and_watch(tab)
  expect message(tab).starts_with("Perfect!") and caution(tab) == ""
  tab.click("Reshape")
  wait(1s)
  expect message(tab) == "Ready to bake. It will need at least 5 sections."
}

test "Hint casts no doubt on a cake that the player has confirmed" {
  tab = open_tight_c_with_best_mold()
  doubt = "No hint turned up for this cake. It may need more sections than the least."
  tab.click("Hint")
  wait(1s)
  expect tab.is_visible(doubt)

  open_and_watch(tab)
  tab.reload()
  tab.click("Hint")
  wait(1s)
  expect tab.is_visible("No hint turned up for this cake.") and not tab.is_visible(doubt)
}

test "a player's best counts in every tab, whichever way round it's drawn, until it's thrown away" {
  tab = open_tight_c_with_best_mold()
  backward = tight_c.words().list().reversed().join(" ")
  tab.store(
    :local,
    "out-of-the-mold-draft",
    `{"name":"","outline":"` + each(tight_c, backward) + `"}`,
  )
  in_studio = open_tab("/?draw=cake")
  wait(1s)
  expect message(in_studio) == caution_for(5)
  open_and_watch(tab)
  expect message(in_studio) == ready_for(5)

  tab.click("Throw away")
  tab.click("Yes, throw it away")
  expect message(in_studio) == caution_for(5)
}

test "a dovetail is refused at once, and never has a caution" {
  refusal = "No mold can free this cake. Some of the wood has no straight way out."
  tab = open_tab(address_of(dovetail))
  wait(1s)
  expect message(tab) == refusal and caution(tab) == ""
  tab.click("Reshape")
  for pause in [0s, 1s] {
    wait(pause)
    expect message(tab) == refusal and tab.is_disabled("Bake it")
  }
}

test "Undo, Redo and the shelf never carry the square's promise to the C, or its caution back" {
  tab = open_tab(address_of(square_outline, name: "Square"))
  tab.click("Reshape")
  tab.click("Square")
  tab.visit(address_of(letter_c, name: "C"))
  tab.click("Reshape")

  // In a test, a search takes 10 ms.
  pause = each(0ms, 6ms, 1s)
  for (step, right) in [("Undo", ready_for(2)), ("Redo", caution_for_c), ("Undo", ready_for(2))] {
    wait(pause)
    tab.click(step)
    always(() => message(tab) == looking or message(tab) == right, () => wait(pause))
  }

  for (name, right) in [
    ("C", caution_for_c),
    ("Square", ""),
    ("C", caution_for_c),
    ("Square", ""),
  ] {
    tab.click(name)
    always(() => caution(tab) == "" or caution(tab) == right, () => wait(pause))
    if pause == 1s { expect caution(tab) == right }
  }
}

test "an outline that a drag is changing has neither a promise nor a caution" {
  (outline, x, y, said) =
    each((square_outline, 300, 300, ready_for(2)), (letter_c, 490, 340, caution_for_c))
  tab = open_to_reshape(outline)
  wait(1s)

  // One drag takes hold of a corner, and the other draws by hand.
  for (from_x, from_y) in [(x, y), (700, 0)] {
    press_at(tab, from_x, from_y)
    expect message(tab) == said
    move_to(tab, 500, 500)
    expect message(tab) == looking and tab.is_enabled("Bake it")
    tab.press("escape")
    tab.pointer_up()
    expect message(tab) == said
  }
}

test "a search for a hint that ends late doesn't take away the next cake's caution" {
  tab = open_tab(address_of(letter_c, name: "C"))
  wait(1s)
  tab.click("Lotus")
  tab.click("Hint")
  tab.click("C")
  always(() => caution(tab) == caution_for_c, () => wait(1s))

  tab.click("Hint")
  wait(1s)
  expect tab.is_visible(
    "No hint turned up for this cake. It may need more sections than the least."
  )
  expect caution(tab) == caution_for_c and tab.count(css(".hint")) == 0
}

test "on a phone, the caution is in view, under the goal and clear of the main button" {
  tab = open_tab(address_of(letter_c))
  tab.resize(360, 700)
  wait(1s)
  (goal, note) = (tab.bounding_box(css(".tally")), tab.bounding_box(css(".caution")))
  button = tab.bounding_box(css(".actions"))
  expect goal.y < note.y and note.y + note.height <= button.y and button.y < 700.0
}

test "a cake is ready just when a mold of that many sections frees it, and else has a caution" {
  set_time_limit(120s)
  var tones = Set<Text>()
  for seed in 0..30 {
    cake = if seed % 3 == 0 { random_cake(u32(seed)) } else { random_crescent(u32(seed)) }
    goal = Survey(cake).fewest_sections()
    is_freed = solve(cake) is some(mold) and comes_out_whole(mold) and mold.sections.size == goal
    (on_bench, in_studio) = match goal {
      none => ("", "No mold can free this cake. Some of the wood has no straight way out.")
      some(count) if is_freed => ("", ready_for(count))
      some(count) => (caution_for(count), caution_for(count))
    }

    tab = open_tab(address_of(outline_of(cake)), browser: "{seed}")
    wait(1s)
    expect caution(tab) == on_bench
    tab.click("Reshape")
    wait(1s)
    expect message(tab) == in_studio and tab.is_enabled("Bake it") == (goal is not none)
    tones.add(tab.attribute(css(".message"), "data-tone") else "")
    tab.close()
  }

  expect tones.size == 3
}

// What the page should come to say of a cake. Each has its own number of corners, which tells it
// from the others in the studio.
table Sample | outline: Str   | corners: Int | goal: Int | is_found: Bool {
  square     | square_outline | 4            | 2         | true
  letter_c   | letter_c       | 14           | 6         | false
  tight_c    | tight_c        | 12           | 5         | false
  open_c     | open_c         | 13           | 5         | true
}

// Whether what's said fits the cake that's shown beside it. Until its search has ended, nothing
// has to be said.
fn speaks_of_own_cake(tab: BrowserTab, has_waited: Bool) -> Bool {
  if tab.texts(css("h2")) == ["Draw a cake"] {
    corners = tab.count(css(".easel .corner"))
    drawn = Sample.all.first_where(it => it.corners == corners) else return corners == 0
    right = if drawn.is_found { ready_for(drawn.goal) } else { caution_for(drawn.goal) }
    return message(tab) == right or (not has_waited and message(tab) == looking)
  }

  baked = Sample.from_name(tab.texts(css("h2")).join("")) else return caution(tab) == ""
  expected = if baked.is_found { "" } else { caution_for(baked.goal) }
  caution(tab) == expected or (not has_waited and caution(tab) == "")
}

type Move = shelf | house_cake | reshape | bake | undo | redo | reload | hint | other_tab

fn click_if_there(tab: BrowserTab, label: Str) {
  if tab.is_visible(label) and tab.is_enabled(label) { tab.click(label) }
}

test "what's said of one outline is never shown for another, however quickly the player moves on" {
  set_time_limit(120s)
  tabs = [open_blank_tab(), open_tab("/?draw=cake")]
  for sample in Sample.all {
    tabs[0].visit(address_of(sample.outline, name: sample.name))
    tabs[0].click("Reshape")
  }

  var rng = random.new(each(0..4)), mover = 0
  for _ in 0..50 {
    (tab, move) = (tabs[mover], Move.all[rng.below(Move.all.size)])
    sample = Sample.all[rng.below(Sample.all.size)]

    // In a test, a search takes 10 ms.
    pause = [0ms, 0ms, 6ms, 1s][rng.below(4)]
    always(
      () => tabs.all(it => speaks_of_own_cake(it, false)),
      () => {
        match move {
          :shelf => tab.click(sample.name)
          :house_cake => tab.click("Lotus")
          :reshape => {
            tab.click(sample.name)
            tab.click("Reshape")
          }
          :bake => click_if_there(tab, "Bake it")
          :undo | :redo => {
            tab.click("Draw a cake")
            click_if_there(tab, if move == :undo { "Undo" } else { "Redo" })
          }
          :reload => tab.reload()
          :hint => click_if_there(tab, "Hint")
          :other_tab => {}
        }

        wait(pause)
      },
    )

    if move == :other_tab { mover = 1 - mover }
    if pause == 1s { expect tabs.all(it => speaks_of_own_cake(it, true)) }
  }
}

import random
import test_tabs { BrowserTab, css, open_tab, wait }
import ./player {
  address_of, caution, message, notices, open_and_watch, red_edges, section_count, tap_at,
}
import ./rules/shapes { spiral, square }
import ./samples { outline_of, square_outline }

const brick = address_of(square_outline, name: "Brick")

fn drawn_on_shelf(tab: BrowserTab) -> List<Text> { tab.texts(css("nav a"))[9..] }

test "a flower goes in the roomiest spot, and a thin cake has none" {
  expect stamp_for(square()) == Stamp { x: 0, y: 0, radius: 21 }
  expect stamp_for(spiral()) is none
}

test "a name is trimmed, cut short between characters, and never empty" {
  expect tidy_name("  Bao  ") == "Bao" and tidy_name(" ") == "My Cake"
  expect tidy_name("兔".repeat(30)) == "兔".repeat(24)
}

test "a link puts its cake on the shelf once, and a copied link opens it for a friend"
    with test_tabs {
  tab = open_tab(brick)
  tab.click("Split")
  open_and_watch(tab)
  tab.reload()
  expect drawn_on_shelf(tab) == ["Brick ★ 2 sections"]

  tab.click("Lotus")
  tab.click(css("nav a:last-child"))
  tab.click("Copy link")
  link = tab.copied() else panic("nothing was copied")
  friend = open_tab("/?" + (link.cut('?').1 else ""), browser: "friend")
  expect friend.texts(css("h2")) == ["Brick"] and section_count(friend) == 1
}

test "a cake is thrown away only after asking, and its score goes with it" with test_tabs {
  tab = open_tab(brick)
  tab.click("Split")
  open_and_watch(tab)
  tab.click("Throw away")
  tab.press("escape")
  expect drawn_on_shelf(tab) == ["Brick ★ 2 sections"]

  tab.click("Throw away")
  tab.click("Yes, throw it away")
  expect drawn_on_shelf(tab) == [] and tab.texts(css("h2")) == ["Full Moon"]
  tab.visit(brick)
  expect drawn_on_shelf(tab) == ["Brick"] and section_count(tab) == 1
}

test "a broken link says so, and opens the first cake" with test_tabs {
  tab = open_tab(each("/?cake=dragon", address_of("0,0 9,9 9,0 0,9"), address_of("")))
  expect tab.is_visible("That link doesn't lead to a cake.")
  expect tab.texts(css("h2")) == ["Full Moon"] and drawn_on_shelf(tab) == []
}

test "a link to a cake that no mold can free says so" with test_tabs {
  tab = open_tab(address_of(outline_of(spiral())))
  expect message(tab).starts_with("No mold can free this cake.") and tab.is_disabled("Hint")
  expect tab.texts(css(".tally div")) == ["Sections 1"]
}

test "a corner that no seam can leave isn't sawn, and a trapped cake has neither kind of help"
    with test_tabs {
  tab = open_tab(address_of(outline_of(spiral())))
  tap_at(tab, 100, 0)
  expect notices(tab) == ["No straight seam can get from there to the rim."]
  expect section_count(tab) == 1 and tab.is_disabled("Undo")
  expect tab.is_disabled("Hint") and tab.is_disabled("What next?")
}

// It has 40 teeth, each of which is too deep to share a section with its neighbors.
fn cog() -> Text {
  List
    .filled_by(80, i => {
      (angle, radius) = ((F64(i) * 4.5).to_radians(), if i % 2 == 0 { 75.0 } else { 40.0 })
      "{(radius * angle.sin()).round().to_int_clamped()},{(radius * angle.cos()).round().to_int_clamped()}"
    })
    .join(" ")
}

test "a cake that needs too many sections keeps Hint, but has no steps and can't be baked"
    with test_tabs {
  set_time_limit(120s)
  refusal = "This cake needs 20 sections or more, and a mold can have only 12."
  tab = open_tab(address_of(cog()))
  wait(1s)
  expect message(tab) == refusal and caution(tab) == "" and tab.is_disabled("What next?")
  expect tab.texts(css(".tally div")) == ["Sections 1", "Needs at least 20"]

  tab.click("Hint")
  wait(1s)
  expect notices(tab)
    == ["No hint turned up for this cake. It may need more sections than the least."]

  tab.click("Reshape")
  expect message(tab) == refusal and red_edges(tab) == "" and tab.is_disabled("Bake it")
}

test "the largest cake, with the most sections, says why it can't be freed and still opens"
    with test_tabs {
  set_time_limit(480s)
  tab = open_tab(address_of(cog()))
  expect message(tab).ends_with("sections or more, and a mold can have only 12.")

  for place in 0..11 {
    tab.click(css(".order li:nth-child({place / 2 + 1}) .section"))
    tab.click("Split")
  }

  expect section_count(tab) == 12 and tab.is_disabled("Split")
  open_and_watch(tab)
  wait(6s)
  expect message(tab).starts_with("Torn!")
}

test "going Back past a rename doesn't take the new name away" with test_tabs {
  tab = open_tab(brick)
  tab.click("Reshape")
  tab.type("Name", "Tile")
  tab.click("Bake it")
  tab.back()
  tab.back()
  expect drawn_on_shelf(tab) == ["Tile"]
}

type Move = bake | follow_link | follow_nameless_link | back | reload

test "only baking changes a cake's name, wherever the player goes" with test_tabs {
  set_time_limit(120s)
  tab = open_tab(brick)
  var rng = random.new(each(0..3)), name = "Brick", pages_behind = 0
  for step in 0..20 {
    match Move.all[rng.below(Move.all.size)] {
      :bake => {
        name = "Mine {step}"
        tab.click(css("nav a:last-child"))
        tab.click("Reshape")
        tab.type("Name", name)
        tab.click("Bake it")
        pages_behind += 2
      }
      :follow_link => tab.visit(address_of(square_outline, name: "Theirs"))
      :follow_nameless_link => tab.visit(address_of(square_outline))
      :back => if pages_behind > 0 {
        tab.back()
        pages_behind -= 1
      }
      :reload => tab.reload()
    }

    expect drawn_on_shelf(tab) == [name]
    if tab.is_visible("Bake it") { continue }
    tab.click("Copy link")
    expect tab.texts(css("h2")) == [name]
      and (tab.copied() else "").contains("?name={name.replace(" ", "%20")}&")
  }
}

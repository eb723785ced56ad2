import json
import test_tabs { BrowserTab, css, open_blank_tab, wait }
import ./player { message, open_and_watch }
import ./rules/outline_text { read_cake, write_outline }
import ./rules/shapes { at, sections }

with test_tabs

// It needs at least 6 sections, and no mold frees it.
const letter_c =
  "49,34 7,60 -40,45 -60,0 -40,-45 7,-60 49,-34 26,-18 4,-32 -21,-24 -32,0 -21,24 4,32 26,18"

// It needs at least 4 sections. The search finds no mold, but one of 5 frees it.
const thin_c = """
  34,49 10,59 -16,58 -39,46 -54,25 -60,0 -54,-25 -39,-46 -16,-58 10,-59 34,-49 28,-39 8,-47 -12,-46
  -31,-37 -44,-20 -48,0 -44,20 -31,37 -12,46 8,47 28,39
  """

const caution_for_c = "No mold with 6 sections has turned up. It may need more, or be impossible."

fn link_to(outline: Str) -> Text { "/?outline=" + outline.words().list().join("%20") }

// Each row has a seam's corner, its peg in degrees and its pull in degrees.
fn open_with_mold(outline: Str, rows: [(Int, Int, Int, Int)]) -> BrowserTab {
  corners = (read_cake(outline) else panic("the outline isn't sound")).corners()
  mold = sections(rows.map(((x, y, peg, pull)) => {
    (corners.find(at(x * 10, y * 10)) else panic("there's no such corner"), peg / 5, pull / 5)
  }))

  tab = open_blank_tab()
  progress = `{"` + write_outline(corners) + `":{"sections":` + json.encode(mold) + "}}"
  tab.store(:local, "out-of-the-mold", `{"progress":` + progress + "}")
  tab.visit(link_to(outline))
  tab
}

fn caution(tab: BrowserTab) -> Text { tab.texts(css(".caution")).join(" ") }

test "a cake that no mold frees has a caution on the bench and in the studio, and still bakes" {
  tab = open_blank_tab()
  tab.visit(link_to(letter_c))
  wait(1s)
  expect caution(tab) == caution_for_c
  expect message(tab) == "Tap a corner of the cake to saw the wood there."

  tab.click("Reshape")
  wait(1s)
  expect message(tab) == caution_for_c
  expect tab.attribute(css(".message"), "data-tone") == "caution"
  tab.type("Name", "Letter C")
  tab.click("Bake it")
  expect tab.texts(css("h2")) == ["Letter C"]
}

test "a cake that's been freed with more sections than the least isn't asked for fewer" {
  tab = open_with_mold(thin_c, [
    (34, 49, 135, 220), (-39, -46, 275, 35), (-31, -37, 80, 100), (28, -39, 65, 115),
    (-48, 0, 110, 65),
  ])
  open_and_watch(tab)
  expect message(tab) == "Unbroken! That took 5 sections."

  shorter = "No mold with 4 sections has turned up. It may need more."
  expect caution(tab) == shorter
  tab.reload()
  wait(1s)
  expect caution(tab) == shorter
  tab.click("Reshape")
  wait(1s)
  expect message(tab) == shorter
}

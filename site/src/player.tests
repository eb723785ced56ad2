// Steps and questions that the page's tests share. Positions are in the board's own units.
import json
import test_tabs { BrowserTab, css, open_blank_tab, open_tab, wait }
import ./recipes { house_recipes }
import ./rules/mold { Mold }
import ./samples { outline_of }

// A cake is one of the nine, by its id, or else an outline, which may have a name.
pub fn address_of(cake: Str, name: Str = "") -> Text {
  if house_recipes.any(recipe => recipe.id == cake) { return "/?cake={cake}" }
  outline = "outline=" + cake.words().list().join("%20")
  if name.is_empty() { "/?{outline}" } else { "/?name={name}&{outline}" }
}

// The workbench, with this mold on it.
pub fn open_on(mold: Mold) -> BrowserTab {
  id = house_recipes.first_where(recipe => recipe.cake == mold.cake)?.id else outline_of(mold.cake)
  progress = `{"` + id + `":{"sections":` + json.encode(mold.sections) + "}}"
  tab = open_blank_tab()
  tab.store(:local, "out-of-the-mold", `{"progress":` + progress + "}")
  tab.visit(address_of(id))
  tab
}

// The studio, with this outline as its drawing.
pub fn open_to_reshape(outline: Str) -> BrowserTab {
  tab = open_tab(address_of(outline))
  tab.click("Reshape")
  tab
}

pub fn press_at(tab: BrowserTab, x: Int, y: Int) {
  move_to(tab, x, y)
  tab.pointer_down()
}

pub fn move_to(tab: BrowserTab, x: Int, y: Int) { tab.point_at(css("#board"), F64(x), F64(y)) }

pub fn tap_at(tab: BrowserTab, x: Int, y: Int) {
  press_at(tab, x, y)
  tab.pointer_up()
}

pub fn drag_along(tab: BrowserTab, path: [(Int, Int)]) {
  press_at(tab, path[0].0, path[0].1)
  for (x, y) in path[1..] { move_to(tab, x, y) }
  tab.pointer_up()
}

pub fn press_keys(tab: BrowserTab, keys: Str) {
  for key in keys.words() { tab.press(key) }
}

// Moves the first section this many places later in the opening order, by the keyboard.
pub fn move_first_row_down(tab: BrowserTab, places: Int) {
  tab.press_in(css(".order li:first-child button:not(.section)"), "space")
  press_keys(tab, "down ".repeat(places) + "space")
}

pub fn attribute(tab: BrowserTab, selector: Str, name: Str) -> Text {
  tab.attribute(css(selector), name) else panic("{selector} has no {name}")
}

// The start of a section's outline, which is the corner and the peg of its seam.
pub fn seam_of(tab: BrowserTab, wood: Str) -> Text {
  attribute(tab, ".timber[data-wood={wood}]", "points")
    .words()
    .list()[..2]
    .map(pair => "{pair}")
    .join(" ")
}

pub fn arrow_of(tab: BrowserTab, wood: Str) -> Text {
  attribute(tab, ".fan[data-wood={wood}] .arrow", "transform")
}

pub fn rib_count(tab: BrowserTab, wood: Str) -> Int {
  tab.count(css(".fan[data-wood={wood}] .rib"))
}

pub fn section_count(tab: BrowserTab) -> Int { tab.count(css(".timber")) }

pub fn rows(tab: BrowserTab) -> List<Text> { tab.texts(css(".order .section")) }

pub fn message(tab: BrowserTab) -> Text { tab.texts(css(".message")).join(" ") }

pub fn caution(tab: BrowserTab) -> Text { tab.texts(css(".caution")).join(" ") }

pub fn answer_in(tab: BrowserTab) -> Text { tab.texts(css(".answer p")).join(" ") }

pub fn what_next(tab: BrowserTab) -> Text {
  tab.click("What next?")
  wait(1s)
  answer_in(tab)
}

pub fn click_times(tab: BrowserTab, label: Str, count: Int) {
  for _ in 0..count { tab.click(label) }
}

pub fn open_and_watch(tab: BrowserTab) {
  tab.set_frame_rate(10)
  tab.click("Open the mold")
  wait(9s)
}

// The edges that are marked in red, as SVG paths.
pub fn blamed_edges(tab: BrowserTab) -> List<Text> {
  List.filled_by(tab.count(css(".blame")), i => attribute(tab, ".marks > :nth-child({i + 1})", "d"))
}

// The wood of the section that's shown as chosen.
pub fn chosen_wood(tab: BrowserTab) -> Text {
  attribute(tab, ".section[aria-pressed=true]", "data-wood")
}

pub fn scores(tab: BrowserTab) -> List<Text> { tab.texts(css("nav a:has(small)")) }

// The corners of the outline that the studio shows.
pub fn drawing(tab: BrowserTab) -> Text { attribute(tab, ".outline", "points") }

// The edges that the studio marks in red, as one SVG path.
pub fn red_edges(tab: BrowserTab) -> Text {
  count = tab.count(css(".faults path"))
  List.filled_by(count, i => attribute(tab, ".faults :nth-child({i + 1})", "d")).join("")
}

pub fn notices(tab: BrowserTab) -> List<Text> { tab.texts(css(".toast > span")) }

#!/usr/bin/env node
// Every red mark shows in a picture of the page, at its own edge, and leaves the handles in view.
// Outlines and molds are written in steps of the grid, and anything else in the board's units.
import assert from "node:assert/strict";
import { houseCakes, withTab } from "./lib/browser.mjs";
import { distanceToEdge, pictureOfBoard } from "./lib/picture.mjs";

const desktop = [1400, 900], phone = [390, 800];
const woods = "pear cherry walnut maple jujube elm teak birch plum oak yew ash".split(" ");

// Neither the wood nor an arrow that's outside its fan is this red.
const isRed = ([r, g, b]) => r > 215 && g < 62 && b < 72;

// A mark is plain to see if this many pixels are red, which is a spot 5 across.
const plain = 20;

// The red of a mark is all this near to its edge.
const spread = 40;

const isHouseCake = (cake) => !cake.includes(",");
const addressOf = (cake) => (isHouseCake(cake) ? `?cake=${cake}` : `?outline=${cake}`);

function cornersOnBoard() {
  return [...document.querySelectorAll("#board > .corner")].map((dot) => {
    return [dot.cx.baseVal.value, dot.cy.baseVal.value];
  });
}

function marksOnBoard() {
  return [...document.querySelectorAll(".blame")].map((mark) => {
    return mark.getAttribute("d").slice(1).split(" ").map((end) => end.split(",").map(Number));
  });
}

// Each row has a seam's corner, its peg in degrees and its pull in degrees.
async function putOnBench(tab, cake, rows) {
  await tab.visit(addressOf(cake));
  const corners = await tab.run(cornersOnBoard);
  const sections = rows.map(([x, y, peg, pull], place) => ({
    wood: woods[place],
    corner: corners.findIndex((corner) => `${corner}` === `${[x * 10, y * 10]}`),
    peg: peg / 5,
    pull: pull / 5,
  }));
  const saved = JSON.stringify({ progress: { [cake]: { sections } } });
  await tab.run((saved) => localStorage.setItem("out-of-the-mold", saved), saved);
  await tab.visit(addressOf(cake));
}

// Gives the verdict.
async function openAndClose(tab) {
  await tab.press("Open the mold");
  await tab.press("Close the mold");
  return tab.run(() => document.querySelector(".message").textContent);
}

async function askWhatNext(tab) {
  await tab.press("What next?");
  await tab.until(() => /^(?!Thinking)./.test(document.querySelector(".answer")?.textContent ?? ""));
}

const choose = (tab, wood) => {
  return tab.run((wood) => document.querySelector(`.section[data-wood=${wood}]`).click(), wood);
};

// Points round the outline of each thing that can be grabbed, and of what the other selectors
// match. A corner that's under a seam's end never shows, so it's left out.
function outlinesOfHandles(others) {
  const all = (selector) => [...document.querySelectorAll(`#board > ${selector}`)];
  const isUnder = (dot, end) => {
    return Math.hypot(...["cx", "cy"].map((axis) => dot[axis].baseVal.value - end[axis].baseVal.value)) < 45;
  };
  const corners = all(".corner").filter((dot) => !all(".seam-corner").some((end) => isUnder(dot, end)));
  const toBoard = document.querySelector("#board").getScreenCTM().inverse();

  const shapes = [":is(.seam-corner, .seam-peg)", ".fan .arrow", ...others].flatMap(all);
  return [...corners, ...shapes].map((shape) => {
    return Array.from({ length: 24 }, (_, i) => {
      const point = shape.getPointAtLength((shape.getTotalLength() * i) / 24);
      const { x, y } = point.matrixTransform(shape.getScreenCTM()).matrixTransform(toBoard);
      return [x, y];
    });
  });
}

function showMarks(isShown) {
  for (const mark of document.querySelectorAll(".blame")) mark.style.opacity = +isShown;
}

const faults = [];

async function expectRedJustAt(tab, edges, name) {
  for (const window of [phone, desktop]) {
    await tab.resize(...window);
    const picture = await pictureOfBoard(tab);
    const fault = (what) => faults.push(`${name}, ${window.join(" by ")}: ${what}`);

    const red = picture.find(isRed);
    const redNear = (edge, reach) => red.filter((at) => distanceToEdge(at, ...edge) <= reach);
    for (const edge of edges) {
      const count = redNear(edge, spread).length;
      if (count < plain) fault(`${count} red pixels at ${edge.join(" to ")}`);

      // A neighbor's mark may be near enough to count above, so some has to be on the edge itself.
      // On a phone, the shortest edges have no whole pixel between their corners.
      const inner = [0.25, 0.75].map((t) => edge[0].map((from, i) => from + (edge[1][i] - from) * t));
      if (distanceToEdge(inner[0], inner[1], inner[1]) * picture.scale < 1.5) continue;
      if (redNear(inner, 1 / picture.scale).length === 0) fault(`no red on ${edge.join(" to ")}`);
    }

    const stray = red.find((at) => edges.every((edge) => distanceToEdge(at, ...edge) > spread));
    if (stray) fault(`red at ${stray.map(Math.round)}`);
  }
}

// At least half of each handle's outline looks just as it would without the marks.
async function expectHandlesToShow(tab, name, others = []) {
  await tab.resize(...desktop);
  const marked = await pictureOfBoard(tab);
  await tab.run(showMarks, false);
  const unmarked = await pictureOfBoard(tab);
  await tab.run(showMarks, true);

  const looksTheSame = (at) => marked.colorAt(at).every((byte, i) => {
    return Math.abs(byte - unmarked.colorAt(at)[i]) < 40;
  });
  for (const outline of await tab.run(outlinesOfHandles, others)) {
    if (outline.filter(looksTheSame).length >= outline.length / 2) continue;
    faults.push(`${name}: a mark hides the handle at ${outline[0].map(Math.round)}`);
  }
}

async function tryShortestEdge(tab) {
  const cake = "0,-30 10,-30 10,-31 30,-31 30,30 0,30 -30,30 -30,-30";
  await putOnBench(tab, cake, [[10, -30, 0, 65], [30, 30, 135, 270]]);
  const verdict = await openAndClose(tab);
  assert.match(verdict, /^Torn!Pear tore off a crumb of the cake, with the edges marked in red\./);
  await expectRedJustAt(tab, [[[100, -300], [100, -310]]], "a short edge at a seam");
  await expectHandlesToShow(tab, "a short edge at a seam");
}

async function tryShortEdge(tab) {
  await tab.visit(addressOf("0,-30 10,-30 10,-32 30,-32 30,30 0,30 -30,30 -30,-30"));
  await tab.press("Split");
  await openAndClose(tab);
  const edges = [[[100, -300], [100, -320]], [[-300, -300], [0, -300]]];
  await expectRedJustAt(tab, edges, "a short edge between two corners");
  await expectHandlesToShow(tab, "a short edge between two corners");
}

async function tryJamUnderFan(tab) {
  const rows = [[30, -7, 90, 95], [-21, -43, 355, 20], [-32, -68, 300, 320], [-52, 15, 205, 245]];
  await putOnBench(tab, "rabbit", rows);
  assert.match(await openAndClose(tab), /Walnut jammed too\./);
  const marks = await tab.run(marksOnBoard);
  assert(marks.length === 5 && marks.some((edge) => `${edge}` === "-320,-680,-390,-580"));

  await expectRedJustAt(tab, marks, "a jam under a fan");
  await choose(tab, "walnut");
  await expectRedJustAt(tab, marks, "a jam under the chosen fan");
  await expectHandlesToShow(tab, "Walnut's fan", [".fan[data-wood=walnut] :is(.rib, .pivot)"]);
  await askWhatNext(tab);
  await expectRedJustAt(tab, marks, "a jam under a fan, with a step");
}

// The studio marks edges that touch, and has dots of its own at their corners.
async function tryCrossingInStudio(tab, size) {
  const outline = `-30,-30 0,0 ${size},${size} ${size},0 0,${size} -30,30`;
  const draft = JSON.stringify({ name: "", outline });
  await tab.run((draft) => localStorage.setItem("out-of-the-mold-draft", draft), draft);
  await tab.visit("?draw=cake");
  await tab.resize(...phone);
  const count = (await pictureOfBoard(tab)).find(isRed).length;
  if (count < plain) faults.push(`the studio has ${count} red pixels for ${outline}`);
}

// Gives a function that picks a whole number below its argument, and does the same on every run.
function seeded(seed) {
  return (limit) => Math.floor(((seed = (seed * 48271) % 2147483647) / 2147483647) * limit);
}

// A rough ring, out to where the fans are, with a notch of one to three steps at most corners.
function notchedCake(below) {
  const count = 5 + below(14);
  return Array.from({ length: count }, (_, i) => {
    const [radius, angle] = [45 + below(28), (2 * Math.PI * i) / count];
    const at = (out, along) => [
      Math.round(out * Math.sin(angle) + along * Math.cos(angle)),
      Math.round(along * Math.sin(angle) - out * Math.cos(angle)),
    ];
    return below(4) === 0 ? [at(radius, 0)] : [at(radius, 0), at(radius + below(5) - 2, 1.5 + below(2))];
  }).flat().join(" ");
}

// Splits the mold, and then turns arrows and moves seams.
async function meddle(tab, below) {
  const verbs = ["Turn the arrow", "Turn the arrow", "Slide the seam", "Swing the seam"];
  const edits = Array.from({ length: 1 + below(8) }, () => [below(99), "Split", 1]);
  for (let i = 0; i < 10; i++) {
    const label = `${verbs[below(4)]} ${below(2) ? "clockwise" : "counterclockwise"}`;
    edits.push([below(99), label, 1 + below(label.startsWith("Turn") ? 24 : 3)]);
  }

  await tab.run(async (edits) => {
    const click = (button) => Promise.resolve(button.click());
    for (const [row, label, times] of edits) {
      const rows = document.querySelectorAll(".section");
      await click(rows[row % rows.length]);
      for (let i = 0; i < times; i++) await click(document.querySelector(`[aria-label="${label}"]`));
    }
  }, edits);
}

// Gives the number of marks that it saw.
async function tryRandomMold(tab, seed) {
  const below = seeded(seed * 7919);
  const cake = seed % 3 === 0 ? houseCakes[below(houseCakes.length)] : notchedCake(below);
  await tab.run(() => localStorage.clear());
  await tab.visit(addressOf(cake));
  await meddle(tab, below);

  await tab.press("Open the mold");
  await tab.until(() => !!document.querySelector(".replay"));
  const marks = await tab.run(marksOnBoard);
  await expectRedJustAt(tab, marks, `mold ${seed}, open`);

  await tab.press("Close the mold");
  if (seed % 2 === 0) await askWhatNext(tab);
  if (seed % 4 < 2) for (let hint = 0; hint < 2; hint++) await tab.press("Hint");
  await expectRedJustAt(tab, marks, `mold ${seed}, closed`);
  await expectHandlesToShow(tab, `mold ${seed}`);
  return marks.length;
}

await withTab(async (tab) => {
  await tryShortestEdge(tab);
  await tryShortEdge(tab);
  await tryJamUnderFan(tab);
  for (const size of [0, 1, 2, 3, 4, 6, 9]) await tryCrossingInStudio(tab, size);

  // Pass a number to try more molds than there's usually time for.
  const molds = Number(process.argv[2] ?? 18);
  let marks = 0;
  for (let seed = 1; seed <= molds; seed++) marks += await tryRandomMold(tab, seed);
  assert(marks > 4 * molds, `the random molds had only ${marks} marks`);
});

assert(faults.length === 0, `${faults.length} faults:\n${faults.join("\n")}`);

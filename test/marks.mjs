#!/usr/bin/env node
// Every red mark shows in a picture of the page, at its own edge, and leaves the handles in view.
// Outlines and molds are written in steps of the grid, and anything else in the board's units.
import assert from "node:assert/strict";
import { withTab } from "./lib/browser.mjs";
import { distanceToEdge, pictureOfBoard } from "./lib/picture.mjs";

const desktop = [1400, 900], phone = [390, 800];
const woods = "pear cherry walnut maple jujube elm teak birch plum oak yew ash".split(" ");

// Neither the wood nor an arrow that's outside its fan is this red.
const isRed = ({ color: [r, g, b] }) => r > 215 && g < 62 && b < 72;

// A mark is plain to see if this many pixels are red, which is a spot 5 across.
const plain = 20;

// The red of a mark is all this near to its edge.
const spread = 40;

const isHouseCake = (cake) => !cake.includes(",");
const addressOf = (cake) => (isHouseCake(cake) ? `?cake=${cake}` : `?outline=${cake}`);

function cornersOnBoard() {
  return [...document.querySelectorAll("#board > .corner")].map((dot) => {
    return [dot.cx.baseVal.value, dot.cy.baseVal.value];
  });
}

function marksOnBoard() {
  return [...document.querySelectorAll(".blame")].map((mark) => {
    return mark.getAttribute("d").slice(1).split(" ").map((end) => end.split(",").map(Number));
  });
}

// Each row has a seam's corner, its peg in degrees and its pull in degrees.
async function putOnBench(tab, cake, rows) {
  await tab.visit(addressOf(cake));
  const corners = await tab.run(cornersOnBoard);
  const sections = rows.map(([x, y, peg, pull], place) => ({
    wood: woods[place],
    corner: corners.findIndex((corner) => `${corner}` === `${[x * 10, y * 10]}`),
    peg: peg / 5,
    pull: pull / 5,
  }));
  const saved = JSON.stringify({ progress: { [cake]: { sections } } });
  await tab.run((saved) => localStorage.setItem("out-of-the-mold", saved), saved);
  await tab.visit(addressOf(cake));
}

// Gives the verdict.
async function openAndClose(tab) {
  await tab.press("Open the mold");
  await tab.press("Close the mold");
  return tab.run(() => document.querySelector(".message").textContent);
}

async function askWhatNext(tab) {
  await tab.press("What next?");
  await tab.until(() => /^(?!Thinking)./.test(document.querySelector(".answer")?.textContent ?? ""));
}

const choose = (tab, wood) => {
  return tab.run((wood) => document.querySelector(`.section[data-wood=${wood}]`).click(), wood);
};

const faults = [];

async function expectRedJustAt(tab, edges, name) {
  for (const window of [desktop, phone]) {
    await tab.resize(...window);
    const picture = await pictureOfBoard(tab);
    const fault = (what) => faults.push(`${name}, ${window.join(" by ")}: ${what}`);

    const red = picture.pixelsNear([0, 0], [0, 0], 1100).filter(isRed);
    const isNear = (pixel, edge) => distanceToEdge(pixel.at, ...edge) <= spread;
    for (const edge of edges) {
      const count = red.filter((pixel) => isNear(pixel, edge)).length;
      if (count < plain) fault(`${count} red pixels at ${edge.join(" to ")}`);
    }

    const stray = red.find((pixel) => !edges.some((edge) => isNear(pixel, edge)));
    if (stray) fault(`red at ${stray.at.map(Math.round)}`);
  }
}

async function tryShortestEdge(tab) {
  const cake = "0,-30 10,-30 10,-31 30,-31 30,30 0,30 -30,30 -30,-30";
  await putOnBench(tab, cake, [[10, -30, 0, 65], [30, 30, 135, 270]]);
  const verdict = await openAndClose(tab);
  assert.match(verdict, /^Torn!Pear tore off a crumb of the cake, with the edges marked in red\./);
  await expectRedJustAt(tab, [[[100, -300], [100, -310]]], "a short edge at a seam");
}

async function tryShortEdge(tab) {
  await tab.visit(addressOf("0,-30 10,-30 10,-32 30,-32 30,30 0,30 -30,30 -30,-30"));
  await tab.press("Split");
  await openAndClose(tab);
  const edges = [[[100, -300], [100, -320]], [[-300, -300], [0, -300]]];
  await expectRedJustAt(tab, edges, "a short edge between two corners");
}

async function tryJamUnderFan(tab) {
  const rows = [[30, -7, 90, 95], [-21, -43, 355, 20], [-32, -68, 300, 320], [-52, 15, 205, 245]];
  await putOnBench(tab, "rabbit", rows);
  assert.match(await openAndClose(tab), /Walnut jammed too\./);
  const marks = await tab.run(marksOnBoard);
  assert(marks.length === 5 && marks.some((edge) => `${edge}` === "-320,-680,-390,-580"));

  await expectRedJustAt(tab, marks, "a jam under a fan");
  await choose(tab, "walnut");
  await expectRedJustAt(tab, marks, "a jam under the chosen fan");
  await askWhatNext(tab);
  await expectRedJustAt(tab, marks, "a jam under a fan, with a step");
}

await withTab(async (tab) => {
  await tryShortestEdge(tab);
  await tryShortEdge(tab);
  await tryJamUnderFan(tab);
});

assert(faults.length === 0, `${faults.length} faults:\n${faults.join("\n")}`);

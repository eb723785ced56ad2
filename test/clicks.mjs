#!/usr/bin/env node
// Wherever a link or a button can be seen, a mouse is on it, at every stage of an opening.
import assert from "node:assert/strict";
import { houseCakes, withTab } from "./lib/browser.mjs";

// The last three have the shelf along the top, and the phone has the panel below the board.
const windows = [[1400, 900], [1366, 768], [1920, 1080], [1000, 700], [844, 390], [390, 800]];

// Tries points all over each control that's in view, its middle among them. Toasts and the row of
// main buttons are solid, and hide whatever is under them.
function tryControls() {
  const isInside = (element, x, y, margin) => {
    const box = element.getBoundingClientRect();
    return box.left - margin < x && x < box.right + margin
      && box.top - margin < y && y < box.bottom + margin;
  };
  const isInView = (control, x, y) => {
    for (const solid of document.querySelectorAll(".toast, .actions")) {
      if (!solid.contains(control) && isInside(solid, x, y, 1)) return false;
    }
    for (let frame = control; frame; frame = frame.parentElement) {
      if (getComputedStyle(frame).overflow !== "visible" && !isInside(frame, x, y, -1)) return false;
    }
    return 0 < x && x < innerWidth - 1 && 0 < y && y < innerHeight - 1;
  };

  const covered = new Set();
  let tried = 0;
  for (const control of document.querySelectorAll("a, button:enabled, input")) {
    const box = control.getBoundingClientRect();
    for (const across of [0.15, 0.5, 0.85]) {
      for (const down of [0.15, 0.3, 0.4, 0.5, 0.6, 0.7, 0.85]) {
        const [x, y] = [box.x + box.width * across, box.y + box.height * down];
        if (!isInView(control, x, y)) continue;
        tried += 1;
        if (control.contains(document.elementFromPoint(x, y))) continue;
        covered.add(control.ariaLabel ?? control.textContent);
      }
    }
  }
  return { tried, covered: [...covered] };
}

async function replayTo(time) {
  const slider = document.querySelector(".replay input");
  slider.value = time;
  slider.dispatchEvent(new Event("input", { bubbles: true }));
  await new Promise(requestAnimationFrame);
}

await withTab(async (tab) => {
  const faults = [];
  async function tryEveryWindow(view) {
    for (const [width, height] of windows) {
      await tab.resize(width, height);
      const { tried, covered } = await tab.run(tryControls);
      assert(tried > 100, `only ${tried} points were tried`);
      if (covered.length > 0) faults.push(`${view}, ${width} by ${height}: ${covered.join(", ")}`);
    }
  }

  for (const cake of houseCakes) {
    await tab.visit(`?cake=${cake}`);
    const sections = await tab.run(() => +document.querySelectorAll(".tally dd")[1].textContent);
    for (let hint = 0; hint < sections; hint++) await tab.press("Hint");
    await tab.press("Solve it");
    await tab.press("Open the mold");
    await tab.until(() => document.querySelector(".message").textContent.startsWith("Perfect!"));

    // A section has faded at the end of its turn, and has half faded a little before.
    for (let place = sections - 1; place >= 0; place--) {
      for (const time of [place + 1, place + 0.84]) {
        await tab.run(replayTo, time);
        await tryEveryWindow(`${cake} at ${time.toFixed(2)}`);
      }
    }
  }

  await tab.visit("?outline=0,-30 30,30 -30,30");
  await tab.press("Copy link");
  await tab.until(() => document.querySelector(".toast")?.getAnimations().length === 0);
  await tryEveryWindow("beside a toast");

  assert(faults.length === 0, `${faults.length} views have covered controls:\n${faults.join("\n")}`);
});

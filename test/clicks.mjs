#!/usr/bin/env node
// Wherever a link or a button can be seen, a mouse is on it, at every stage of an opening.
import assert from "node:assert/strict";
import { houseCakes, withTab } from "./lib/browser.mjs";

// The last three have the shelf along the top, and the phone has the panel below the board.
const windows = [[1400, 900], [1366, 768], [1920, 1080], [1000, 700], [844, 390], [390, 800]];

// Tries the middle of each control that's in view, and eight points round it. The row of main
// buttons is solid, and hides whatever has scrolled under it.
function tryControls() {
  const isInside = (element, x, y) => {
    const box = element.getBoundingClientRect();
    return box.left < x && x < box.right - 1 && box.top < y && y < box.bottom - 1;
  };
  const isInView = (control, x, y) => {
    const actions = document.querySelector(".actions");
    if (!actions.contains(control) && actions.getBoundingClientRect().top - 1 <= y) {
      if (actions.parentElement.contains(control)) return false;
    }
    for (let frame = control; frame; frame = frame.parentElement) {
      if (getComputedStyle(frame).overflow !== "visible" && !isInside(frame, x, y)) return false;
    }
    return 0 < x && x < innerWidth - 1 && 0 < y && y < innerHeight - 1;
  };

  const covered = new Set();
  let tried = 0;
  for (const control of document.querySelectorAll("a, button:enabled, input")) {
    const box = control.getBoundingClientRect();
    for (const across of [0.15, 0.5, 0.85]) {
      for (const down of [0.15, 0.5, 0.85]) {
        const [x, y] = [box.x + box.width * across, box.y + box.height * down];
        if (!isInView(control, x, y)) continue;
        tried += 1;
        if (control.contains(document.elementFromPoint(x, y))) continue;
        covered.add(control.ariaLabel ?? control.textContent);
      }
    }
  }
  return { tried, covered: [...covered] };
}

async function replayTo(time) {
  const slider = document.querySelector(".replay input");
  slider.value = time;
  slider.dispatchEvent(new Event("input", { bubbles: true }));
  await new Promise(requestAnimationFrame);
}

await withTab(async (tab) => {
  const faults = [];
  for (const cake of houseCakes) {
    await tab.visit(`?cake=${cake}`);
    const sections = await tab.run(() => +document.querySelectorAll(".tally dd")[1].textContent);
    for (let hint = 0; hint < sections; hint++) await tab.press("Hint");
    await tab.press("Solve it");
    await tab.press("Open the mold");
    await tab.until(() => document.querySelector(".message").textContent.startsWith("Perfect!"));

    // A section has faded at the end of its turn, and has half faded a little before.
    for (let place = sections - 1; place >= 0; place--) {
      for (const time of [place + 1, place + 0.84]) {
        await tab.run(replayTo, time);
        for (const [width, height] of windows) {
          await tab.resize(width, height);
          const { tried, covered } = await tab.run(tryControls);
          assert(tried > 50, `only ${tried} points were tried`);
          const view = `${cake} at ${time.toFixed(2)}, ${width} by ${height}`;
          if (covered.length > 0) faults.push(`${view}: ${covered.join(", ")}`);
        }
      }
    }
  }
  assert(faults.length === 0, `${faults.length} views have covered controls:\n${faults.join("\n")}`);
});

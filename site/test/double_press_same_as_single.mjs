#!/usr/bin/env node
// Double-clicks and double-taps everything that can lie over the canvas, or bring the canvas under
// the pointer. Each has to leave the page as one press does.
import assert from "node:assert/strict";
import { withTab } from "./support/chromium.mjs";
import { freshVisit } from "./support/person.mjs";

// What's pressed first, and a selector for the buttons that are then tried.
const scenesOn = ({ isTouch }) => [
  [["Column 2: 1fr"], ".track-editor button"],
  [["Row 2: 1fr"], ".track-editor button"],
  [["Examples"], "[role=menuitem]"],
  [["Add a column", "Examples", "Dashboard"], "dialog button"],
  [["Help"], "dialog button"],
  [["Examples", "Dashboard"], "[data-kind] button"],
  // With this many rows, one more makes the canvas grow under the pointer, and nothing has scrolled.
  [Array(isTouch ? 4 : 6).fill("Add a row"), ".add-row"],
  [[], ".finding .place"],
];

// Runs in the page.
const pick = (selector, index) => {
  const button = [...document.querySelectorAll(selector)].filter((it) => !it.disabled)[index];
  button?.setAttribute("data-picked", "");
  return button && (button.ariaLabel ?? button.textContent);
};

// `prepare` gives what to press and its name, unless there's nothing left.
async function compare(tab, painter, screen, prepare) {
  const outcomes = [];
  for (const press of ["click", "doubleClick"]) {
    const she = await freshVisit(tab, painter, screen);
    await she.press("e"); // The eraser's work shows on any region.
    const [target, name] = await prepare(she);
    if (!name) return false;
    await she[press](target);
    outcomes.push({ name, ...screen, ...(await she.look()) });
  }

  assert.deepEqual(outcomes[1], outcomes[0]);
  return true;
}

async function tryAll(tab, painter, screen) {
  for (const [openers, selector] of scenesOn(screen)) {
    let tried = 0;
    async function prepare(she) {
      for (const opener of openers) await she.click(opener);
      await she.find({ css: selector });
      return [{ css: "[data-picked]" }, await tab.run(pick, selector, tried)];
    }

    while (await compare(tab, painter, screen, prepare)) tried++;
    assert.ok(tried > 0, selector);
  }

  // A press beside Help closes it too.
  await compare(tab, painter, screen, async (she) => {
    const corner = await she.find({ css: "#cell-0-0" });
    await she.click("Help");
    await she.find("Close");
    return [corner, "beside Help"];
  });
}

// Both are waited for, so that neither's browser is left running.
const runs = [{ width: 1440 }, { width: 390, isTouch: true }].map((screen) =>
  withTab(process.env.SITE, (tab, painter) => tryAll(tab, painter, screen)),
);
await Promise.allSettled(runs);
await Promise.all(runs);

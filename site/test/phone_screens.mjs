#!/usr/bin/env node
// Opens all that the page can show on touch screens from 320 px up, and looks for anything that's off
// the side of the screen, or that's cut off by the box around it.
import assert from "node:assert/strict";
import { withTab } from "./support/chromium.mjs";
import { design, fit, frAtLeast, layout, px } from "./support/designs.mjs";
import { chooseFile, openDesign } from "./support/painter.mjs";
import { freshVisit } from "./support/person.mjs";

// Runs in the page. The grid, the mock page and the code are meant to scroll within their own boxes,
// and the ruler's bands and the canvas's labels to shorten their words.
async function misfits(width) {
  await Promise.allSettled(document.getAnimations().map((it) => it.finished));
  const floating = ".floating-panel, dialog, .toasts";
  const inner = ".board *, .screen *, .listing *, .band *, svg *, .sr-only, .sortable-news";
  const screen = { left: 0, right: width };
  const found = document.documentElement.scrollWidth > width ? ["the page"] : [];
  for (const element of document.querySelectorAll("body *")) {
    const isExempt = element.matches(inner) && !element.closest(floating);
    const box = element.getBoundingClientRect();
    if (isExempt || box.width === 0) continue;

    const isFixed = getComputedStyle(element).position === "fixed";
    const around = isFixed ? null : element.parentElement.closest(`${floating}, .panel`);
    const { left, right } = around?.getBoundingClientRect() ?? screen;
    const isOut = box.left < left - 0.5 || box.right > right + 0.5;
    const isCut = element.matches(`button, ${floating}`) && element.scrollWidth > element.clientWidth;
    if (isOut || isCut) found.push(`${element.localName}.${element.classList}`);
  }

  return found;
}

// The most regions and tracks, with the longest names and numbers, and a finding of every kind.
function widest() {
  const twelve = [..."abcdefghijkl"];
  const parts = twelve.map((letter) => ["w".repeat(19) + letter, "section", 4000]);
  const columns = twelve.map((_, at) => (at % 2 ? px(4000) : frAtLeast(24, 4000)));
  const picture = ["kjihgfedcbak", ...Array(11).fill(".jihgfedcba.")].join("/");
  const only = layout("W".repeat(24), columns, twelve.map(() => fit(4000)), picture, 400, 400);
  return design(parts, Object.fromEntries([0, 1, 2, 3, 4, 5].map((at) => [at * 200, only])));
}

const longName = `${"long_name_".repeat(8)}.json`;
const panels = ["column-0", "column-1", "column-3", "row-0", "row-1"];

await withTab(process.env.SITE, async (tab, painter) => {
  for (const width of [320, 360, 412, 600, 736, 1152]) {
    for (const kept of [null, widest()]) {
      const she = await freshVisit(tab, painter, { width, isTouch: true });
      if (kept) {
        await openDesign(tab, kept);
        await tab.visit(painter); // So that the notice of its opening has gone.
        assert.equal((await she.look()).tracks.length, 24);
      }

      async function check(shown) {
        await she.find(shown);
        const where = `${shown.css ?? shown}, at ${width} px${kept ? ", in the widest design" : ""}`;
        assert.deepEqual(await tab.run(misfits, width), [], where);
      }

      await check("Help");
      for (const [opener, shown] of [
        ...panels.map((track) => [{ css: `#track-${track}` }, "Remove"]),
        ["Help", "Close"],
        ["Examples", "Dashboard"],
      ]) {
        await she.click(opener);
        await check(shown);
        await she.press("Escape");
      }

      await she.enter("Gap", "7");
      await tab.run(chooseFile, longName, "[]");
      await check({ css: ".toasts [data-kind]" });
      await tab.run(chooseFile, longName, JSON.stringify({ ...widest(), narrowest: 1 }));
      await check("Replace it");
    }
  }
});

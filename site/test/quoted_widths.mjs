#!/usr/bin/env node
// Reads the checks off the built page, and compares them with the widths that Chromium gives the
// downloaded CSS. No model of a grid comes between the two.
import assert from "node:assert/strict";
import { withTab } from "./support/chromium.mjs";
import { article, chooser, design, fr, frAtLeast, layout, px } from "./support/designs.mjs";
import { measureOn, paste, rounding } from "./support/frames.mjs";
import { filesFor } from "./support/painter.mjs";
import { personAt } from "./support/person.mjs";

// Runs in the browser, and gives the regions' left edges and widths.
function boxesIn(page) {
  const boxes = [...page.children].map((it) => [it.textContent, it.getBoundingClientRect()]);
  return Object.fromEntries(boxes.map(([name, { x, width }]) => [name, { x, width }]));
}

async function checksAndBoxes(tab, painter, opened, widths) {
  const { CSS, HTML } = await filesFor(tab, painter, opened);
  const { checks } = await personAt(tab).look();
  const boxes = await measureOn(tab, paste(CSS, HTML), { widths, height: 800 }, boxesIn);
  return { checks, boxes };
}

async function checkByHand(tab, painter) {
  const boxesOf = async (only, screens) =>
    (await checksAndBoxes(tab, painter, design(article, { 0: only }), screens)).boxes;
  const widths = (boxes, ...names) => boxes.map((at) => names.map((name) => at[name].width));

  const tablet = layout("Tablet", [fr(1), fr(1), frAtLeast(1, 220)], [fr(1)], "ccd", 16, 16);
  const onTablets = await boxesOf(tablet, [600, 1000]);
  assert.deepEqual(widths(onTablets, "article", "sidebar"), [[332, 220], [640, 312]]);

  const three = layout("Three", [frAtLeast(1, 300), frAtLeast(1, 210), fr(2)], [fr(1)], "bdc", 0, 0);
  const inThree = await boxesOf(three, [900, 1020]);
  assert.deepEqual(widths(inThree, "menu", "sidebar", "article"), [[300, 210, 390], [300, 240, 480]]);

  const columns = [px(220), fr(1), fr(1), px(280)];
  const desktop = layout("Desktop", columns, [fr(1), fr(1)], "aaaa/bccd", 24, 24);
  const onDesktops = await boxesOf({ ...desktop, max_width: 1200 }, [1100, 1920]);
  assert.deepEqual(widths(onDesktops, "article"), [[504], [604]]);
  assert.deepEqual(onDesktops[1].header, { x: 384, width: 1152 });
}

// The screens that a check names, as in "at 600–723 px", "at 600 px" or "at 1024 px and up".
function screensIn(check) {
  if (!check) return { from: Infinity, to: Infinity };
  if (check.includes("its maximum width")) return { from: 0, to: Infinity };
  const [, from, to, isEndless] = check.match(/ at (\d+)(?:–(\d+))? px( and up)?\./);
  return { from: Number(from), to: isEndless ? Infinity : Number(to ?? from) };
}

// Each region has a row to itself, and the last, "whole", spans every column.
async function checkDrawn(tab, painter, seed) {
  const { below, oneOf } = chooser(seed);
  const bounded = () => frAtLeast(oneOf([1, 1, 2, 24]), 1 + below(oneOf([60, 300])));
  const column = () => oneOf([px(1 + below(150)), fr(1 + below(3)), bounded(), bounded()]);
  const columns = Array.from({ length: 1 + below(oneOf([4, 12])) }, column);
  const parts = [..."abcde"].map((name) => [name, "section", below(600)]);
  const lines = parts.map(([name]) => {
    const left = below(columns.length);
    const painted = name.repeat(1 + below(columns.length - left));
    return (".".repeat(left) + painted).padEnd(columns.length, ".");
  });
  lines.push("f".repeat(columns.length));

  const only = layout("Drawn", columns, lines.map(() => fr(1)), lines.join("/"), below(30), below(30));
  if (below(2)) only.max_width = 200 + below(1200);
  const opened = design([...parts, ["whole", "section", 0]], { 0: only });
  const screens = [...Array.from({ length: 1200 }, (_, at) => 320 + at), 2560, 4320];
  const { checks, boxes } = await checksAndBoxes(tab, painter, opened, screens);

  for (const [name, , minWidth] of parts) {
    const check = checks.find((it) => it.startsWith(`${name} is too narrow`));
    const { from, to } = screensIn(check);
    for (const [at, screen] of screens.entries()) {
      const { width } = boxes[at][name];
      const complaint = `seed ${seed}: ${name} is ${width} px at ${screen}, but the check is: ${check}`;
      const isReported = from <= screen && screen <= to;
      assert.ok(isReported ? width < minWidth + rounding : width >= minWidth - rounding, complaint);
      if (screen !== from) continue;
      const quoted = Number(check.match(/as little as (\d+) px/)[1]);
      assert.ok(quoted - rounding <= width && width < quoted + 1 + rounding, complaint);
    }
  }

  const check = checks.find((it) => it.startsWith("The grid doesn’t fit"));
  const { from, to } = screensIn(check);
  for (const [at, screen] of screens.entries()) {
    const taken = boxes[at].whole.width + 2 * only.margin;
    const overflows = taken > Math.min(screen, only.max_width ?? screen) + rounding;
    const complaint = `seed ${seed}: the grid takes ${taken} px at ${screen}, but the check is: ${check}`;
    assert.equal(from <= screen && screen <= to, overflows, complaint);
    if (overflows) assert.ok(check.endsWith(` take ${taken} px.`), complaint);
  }
}

await withTab(process.env.SITE, async (tab, painter) => {
  await checkByHand(tab, painter);
  for (let seed = 1; seed <= 12; seed++) await checkDrawn(tab, painter, seed);
});

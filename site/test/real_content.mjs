#!/usr/bin/env node
// Fills the regions of the downloaded code with content, and has Chromium lay it out.
import assert from "node:assert/strict";
import { withTab } from "./support/chromium.mjs";
import { article, chooser, design, fit, fr, layout, px } from "./support/designs.mjs";
import { measureOn, paste, rounding } from "./support/frames.mjs";
import { filesFor } from "./support/painter.mjs";

// Runs in the browser. It fills the regions, and gives the rows' heights and the regions' boxes. A
// region has 24 px of content unless `contents` says otherwise.
function fillAndMeasure(page, contents) {
  const regions = [...page.children].map((element) => [element.textContent, element]);
  for (const [name, element] of regions) {
    element.innerHTML = `<div style="height: ${contents[name] ?? 24}px"></div>`;
  }

  const rows = getComputedStyle(page).gridTemplateRows.split(" ").map(parseFloat);
  const boxes = regions.map(([name, element]) => [name, element.getBoundingClientRect().toJSON()]);
  return { rows, ...Object.fromEntries(boxes) };
}

// Each gives a way to lay the design out: one by its CSS, and one by its whole page. The screen
// is 800 px high.
async function pagesFor(tab, painter, opened) {
  const files = await filesFor(tab, painter, opened);
  const layOut = (html) => async (width, contents = {}) =>
    (await measureOn(tab, html, { widths: [width], height: 800 }, fillAndMeasure, contents))[0];
  return [paste(files.CSS, files.HTML), files["Whole page"]].map(layOut);
}

const heights = (boxes, ...names) => names.map((name) => boxes[name].height);

// A first visit shows the magazine.
async function checkMagazine(tab, painter) {
  for (const at of await pagesFor(tab, painter)) {
    const phone = await at(375, { article: 2000, menu: 144 });
    assert.deepEqual(heights(phone, "header", "menu", "footer"), [72, 144, 72]);
    assert.equal(phone.footer.top - phone.menu.bottom, 16);
    assert.deepEqual(heights(await at(375), "menu", "article"), [64, 512]);

    const desktop = await at(1280, { menu: 1000, footer: 150 });
    assert.deepEqual(heights(desktop, "header", "menu", "article", "footer"), [96, 1000, 826, 150]);
  }
}

async function checkLeftoverStaysEmpty(tab, painter) {
  const only = layout("Only", [fr(1)], [fit(0), fit(0), fit(100)], "a/./e", 16, 16);
  for (const at of await pagesFor(tab, painter, design(article, { 0: only }))) {
    const { header, footer, rows } = await at(1280, { header: 40 });
    assert.deepEqual([header.height, footer.top, footer.height], [40, 88, 100]);
    assert.deepEqual(rows, [40, 0, 100]);
  }
}

// Each region has a column to itself, and spans any rows of any kinds.
async function checkDrawnRows(tab, painter, seed) {
  const { below, oneOf } = chooser(seed);
  const names = [..."abcde"];
  const drawn = [0, 500, 1000, 1500, 2000, 2500].map((start) => {
    const kinds = [px(10), px(300), fr(1), fr(7), fit(0), fit(0), fit(50), fit(400)];
    const rows = Array.from({ length: 1 + below(oneOf([4, 12])) }, () => oneOf(kinds));
    const spans = names.map((name) => {
      const top = below(rows.length);
      const indexes = [...rows.keys()].slice(top, top + oneOf([1, 1 + below(rows.length)]));
      const has = (kind) => indexes.some((index) => kind in rows[index]);
      return { name, indexes, fits: has("fit"), shares: has("share") };
    });
    const lines = rows.map((_, row) => spans.map((it) => (it.indexes.includes(row) ? it.name : ".")));
    const picture = lines.map((line) => line.join("")).join("/");
    const columns = names.map(() => fr(1));
    return { start, rows, spans, made: layout("Drawn", columns, rows, picture, below(30), below(30)) };
  });

  const parts = names.map((name) => [name, oneOf(["section", "figure"]), 0]);
  const opened = design(parts, Object.fromEntries(drawn.map((it) => [it.start, it.made])));
  for (const at of await pagesFor(tab, painter, opened)) {
    for (const { start, rows, spans } of drawn) {
      const where = `seed ${seed}, from ${start} px`;
      const contents = Object.fromEntries(names.map((name) => [name, oneOf([0, 24, 333, 2000])]));
      const full = await at(start + 400, contents);
      for (const { name } of spans.filter((it) => it.fits)) {
        assert.ok(full[name].height >= contents[name] - rounding, `${where}: ${name} is too short`);
      }

      // The regions that span a sharing row should make no difference to a fitting one.
      const emptied = spans.filter((it) => it.shares).map((it) => [it.name, 0]);
      const without = await at(start + 400, { ...contents, ...Object.fromEntries(emptied) });
      for (const [index, row] of [...rows.entries()].filter(([, it]) => "fit" in it)) {
        const [height, complaint] = [full.rows[index], `${where}: row ${index + 1}`];
        const within = spans.filter((it) => it.indexes.includes(index) && !it.shares);
        const most = Math.max(row.fit, ...within.map((it) => contents[it.name]));
        assert.ok(row.fit <= height && height <= most, `${complaint} is ${height} px high`);
        assert.equal(height, without.rows[index], `${complaint} grew with a sharing row`);
      }
    }
  }
}

await withTab(process.env.SITE, async (tab, painter) => {
  await checkMagazine(tab, painter);
  await checkLeftoverStaysEmpty(tab, painter);
  for (let seed = 1; seed <= 12; seed++) await checkDrawnRows(tab, painter, seed);
});

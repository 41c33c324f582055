#!/usr/bin/env node
// Takes the code that the built page offers for download, and has Chromium lay it out on both sides
// of every breakpoint. A page test can't, since its tab only ever shows the painter itself.
import assert from "node:assert/strict";
import { withTab } from "./support/chromium.mjs";
import { designs } from "./support/designs.mjs";
import { measureOn, paste, rounding } from "./support/frames.mjs";
import { filesFor } from "./support/painter.mjs";

// No row has to grow for its text on a screen this tall.
const screenHeight = 3000;

// Ways in which a designer can give every region a display, short of !important.
const ownStyles = {
  "before ours": (css, html, hers) => paste(`div.page > * { ${hers} } ${css}`, html),
  "after ours": (css, html, hers) => paste(`${css} .page > * { ${hers} }`, html),
  "by an id": (css, html, hers) =>
    paste(`#site .page > * { ${hers} } ${css}`, `<div id="site">${html}</div>`),
  "in a media query": (css, html, hers) =>
    paste(`${css} @media (width > 0px) { .page > * { ${hers} } }`, html),
  "in an attribute": (css, html, hers) =>
    paste(css, html.replaceAll(` class="page-`, ` style="${hers}" class="page-`)),
};

// Runs in the browser, and returns the regions' boxes. A hidden region has none.
function regionsOf(page) {
  return [...page.children].map((element) => ({
    name: element.textContent,
    box: element.getClientRects()[0]?.toJSON() ?? null,
    display: getComputedStyle(element).display,
  }));
}

const measure = (tab, html, widths) =>
  measureOn(tab, html, { widths, height: screenHeight }, regionsOf);

// Where the tracks with these indexes begin, and how far they reach.
function stretch(tracks, indexes, room, { gap, margin }) {
  const sum = (numbers) => numbers.reduce((a, b) => a + b, 0);
  const taken = 2 * margin + gap * (tracks.length - 1) + sum(tracks.map((it) => it.fixed ?? 0));
  const shares = tracks.map((it) => it.share ?? it.share_at_least?.[0] ?? 0);
  const oneShare = Math.max(0, room - taken) / sum(shares);

  // A column whose share would be less than its least width gets that, and the others start again.
  const short = tracks.findIndex((it, at) => shares[at] * oneShare < it.share_at_least?.[1]);
  if (short >= 0) {
    const held = tracks.with(short, { fixed: tracks[short].share_at_least[1] });
    return stretch(held, indexes, room, { gap, margin });
  }

  const steps = tracks.map((it, at) => (it.fixed ?? shares[at] * oneShare) + gap);
  return [margin + sum(steps.slice(0, indexes[0])), sum(indexes.map((at) => steps[at])) - gap];
}

// Where the paint says that a region goes, worked out without any of the page's code.
function paintedBox({ layouts }, id, screen) {
  const layout = layouts.all[layouts.starts.findLastIndex((start) => start <= screen)];
  const { columns, rows, owners } = layout.grid;
  const down = [...rows.keys()].filter((row) => owners[row].includes(id));
  const across = [...columns.keys()].filter((column) => owners.some((line) => line[column] === id));
  if (down.length === 0) return null;

  const page = Math.min(screen, layout.max_width ?? screen);
  const [x, width] = stretch(columns, across, page, layout);
  const [y, height] = stretch(rows, down, screenHeight, layout);
  return { x: x + (screen - page) / 2, y, width, height };
}

function checkBox(box, painted, where) {
  assert.equal(box ? "shown" : "hidden", painted ? "shown" : "hidden", `${where}: shown or hidden`);
  if (!painted) return;

  for (const [side, wanted] of Object.entries(painted)) {
    const complaint = `${where}: ${side} is ${box[side]}, and should be ${wanted}`;
    assert.ok(Math.abs(box[side] - wanted) <= rounding, complaint);
  }
}

async function checkPage(tab, design, title, html, paintedDisplay = "block") {
  const around = (start) => [start - 1, start - 0.5, start, start + 1];
  const screens = [320, 4200, ...design.layouts.starts.flatMap(around)].filter((it) => it > 0);
  const measured = await measure(tab, html, screens);

  const regions = design.regions.all;
  for (const [at, screen] of screens.entries()) {
    assert.deepEqual(measured[at].map((it) => it.name), regions.map((it) => it.name));
    for (const [position, { id, name }] of regions.entries()) {
      const where = `${title}, ${name} at ${screen} px`;
      const { box, display } = measured[at][position];
      const painted = paintedBox(design, id, screen);
      checkBox(box, painted, where);
      assert.equal(display, painted ? paintedDisplay : "none", `${where}: display is ${display}`);
    }
  }
}

// A designer gives the magazine's sidebar a display of her own. It's left out below 600 px.
async function checkSidebar(tab, { CSS, HTML }) {
  const pages = [
    ["flex", paste(CSS + ".page-sidebar { display: flex; }", HTML)],
    ["grid", paste(".page aside { display: grid; }" + CSS, HTML)],
    ["grid", paste(CSS, HTML.replace("<aside", `<aside style="display: grid"`))],
  ];
  for (const [hers, html] of pages) {
    const measured = await measure(tab, html, [375, 599, 600, 800]);
    const onEachScreen = (name) => measured.flat().filter((it) => it.name === name);
    assert.deepEqual(onEachScreen("sidebar").map((it) => it.display), ["none", "none", hers, hers]);
    assert.equal(onEachScreen("article")[0].box.width, 343);
  }
}

await withTab(process.env.SITE, async (tab, painter) => {
  // A first visit shows the magazine.
  await checkSidebar(tab, await filesFor(tab, painter));

  for (const [name, design] of Object.entries(designs)) {
    const files = await filesFor(tab, painter, design);

    // Nothing is added to the files, so that they have to be right by themselves.
    await checkPage(tab, design, `The CSS for ${name}`, paste(files.CSS, files.HTML));
    await checkPage(tab, design, `The whole page for ${name}`, files["Whole page"]);

    for (const [way, restyle] of Object.entries(ownStyles)) {
      for (const display of ["block", "flex", "grid"]) {
        const html = restyle(files.CSS, files.HTML, `display: ${display}`);
        await checkPage(tab, design, `The CSS for ${name}, with ${display} ${way}`, html, display);
      }
    }
  }
});

#!/usr/bin/env node
// Double-clicks a few buttons that lie over the canvas, and a cell, with a real mouse. Each result is
// compared with a picture that was worked out by hand.
import assert from "node:assert/strict";
import { setTimeout as pause } from "node:timers/promises";
import { withTab } from "./support/chromium.mjs";
import { freshVisit, magazine } from "./support/person.mjs";

async function checkOneStep(she, wanted, before) {
  assert.equal((await she.look()).picture, wanted);
  await she.click("Undo");
  const { picture, canUndo } = await she.look();
  assert.deepEqual([picture, canUndo], [before, false]);
}

async function checkPanels(visit) {
  for (const [layout, track, button, wanted, before] of [
    [3, "Column 2: 1fr", "Duplicate", "hhhhh/maaas/maaas/mffff", magazine],
    [3, "Column 2: 1fr", "Remove", "hhh/mas/mas/mff", magazine],
    [1, "Column 1: 1fr", "Remove", "h/a/m/f", "hh/aa/mm/ff"],
  ]) {
    const she = await visit();
    await she.click({ css: `.band:nth-of-type(${layout})` });
    await she.click(track);
    await she.doubleClick(button);
    await checkOneStep(she, wanted, before);
  }
}

async function checkCellsStillPaint(visit) {
  const she = await visit();
  await she.doubleClick("Row 3, column 2: article");
  await checkOneStep(she, "hhhh/maas/mhas/mfff", magazine);

  await she.click("Column 2: 1fr");
  const spot = await she.find("Remove");
  await she.doubleClick(spot);
  await pause(500);
  await she.click(spot);
  assert.equal((await she.look()).picture, "hhh/mas/mhs/mff");
}

async function checkDialog(visit, width) {
  async function answer(press) {
    const she = await visit({ width });
    await she.enter("Gap", "20");
    for (const button of ["Examples", "Dashboard"]) await she.click(button);
    await press(she);
    return she.look();
  }

  const { picture, fields } = await answer((she) => she.doubleClick("Cancel"));
  assert.deepEqual([picture, fields.Gap], [magazine, "20"]);
  const dashboard = await answer((she) => she.click("Replace it"));
  assert.equal(dashboard.picture, "mttt/mttt/mcca/mooa");
  assert.deepEqual(await answer((she) => she.doubleClick("Replace it")), dashboard);
}

await withTab(process.env.SITE, async (tab, painter) => {
  const visit = (screen) => freshVisit(tab, painter, screen);
  await checkPanels(visit);
  await checkCellsStillPaint(visit);
  for (const width of [1440, 1024, 390]) await checkDialog(visit, width);
});

#!/usr/bin/env node
// Presses the keys for Undo and Redo in Chromium, which has an undo of its own for fields.
import assert from "node:assert/strict";
import { withTab } from "./support/chromium.mjs";
import { freshVisit, magazine } from "./support/person.mjs";

const withFifthRow = `${magazine}/mfff`;

async function checkInNewPanel(she) {
  await she.click("Paint sidebar");
  await she.enter("Min. width", "300");
  await she.click("Add a row");
  await she.click({ css: "#track-row-4" });
  await she.press("ctrl+z");
  await she.click("Preview");

  const { picture, fields, checks } = await she.look();
  assert.deepEqual([picture, fields["Min. width"]], [magazine, "300"]);
  const warning =
    "sidebar is too narrow at 1024 px and up. It needs 300 px, and gets as little as 280 px.";
  assert.ok(checks.includes(warning));
  await she.click("Redo");
  assert.equal((await she.look()).picture, withFifthRow);
}

async function checkInReopenedPanel(she) {
  async function state() {
    const { tracks, fields, canUndo } = await she.look();
    return [tracks[0], fields.Gap, canUndo];
  }

  await she.enter("Gap", "40");
  await she.click("Column 1: 220px");
  await she.enter("Size", "300");
  await she.press("Escape");
  await she.click("Column 1: 300px");
  await she.press("ctrl+z");
  assert.deepEqual(await state(), ["220px", "40", true]);
  await she.press("ctrl+shift+z");
  assert.deepEqual(await state(), ["300px", "40", true]);
  await she.press("ctrl+z", "ctrl+z");
  await she.click("Preview");
  assert.deepEqual(await state(), ["220px", "24", false]);
}

async function checkWhileTyping(she) {
  await she.click("Add a row");
  await she.type("Gap", "4");
  await she.press("ctrl+z");
  await she.click("Preview");
  const { picture, fields } = await she.look();
  assert.deepEqual([picture, fields.Gap], [withFifthRow, "24"]);
}

async function checkInHelp(she) {
  await she.click("Add a row");
  await she.click("Help");
  for (const [key, picture] of [["ctrl+z", magazine], ["ctrl+shift+z", withFifthRow]]) {
    await she.find("Close");
    await she.press(key);
    assert.equal((await she.look()).picture, picture);
  }

  await she.find("Close");
}

async function checkTypingComesBackUntilLeft(she) {
  async function state() {
    const { fields, canUndo, canRedo } = await she.look();
    return [fields.Gap, canUndo, canRedo];
  }

  await she.type("Gap", "40");
  await she.press("ctrl+z", "Tab");
  await she.click("Gap");
  await she.press("ctrl+shift+z");
  assert.deepEqual(await state(), ["24", false, false]);

  await she.type("Gap", "40");
  await she.press("ctrl+z", "ctrl+shift+z", "Tab");
  assert.deepEqual(await state(), ["40", true, false]);
  await she.click("Undo");
  assert.deepEqual(await state(), ["24", false, true]);
}

async function checkMenu(she) {
  await she.type("New region", "ad");
  await she.click("Add a row");
  await she.click("Gap");
  await she.undoByMenu();
  const { picture, fields } = await she.look();
  assert.deepEqual([picture, fields["New region"]], [magazine, "ad"]);
}

async function checkGapFollows(she) {
  await she.enter("Gap", "40");
  await she.click("Undo");
  await she.click("Column 1: 220px");
  await she.press("ctrl+z", "Escape");
  await she.click("Redo");
  assert.equal((await she.look()).fields.Gap, "40");
  for (const button of ["Examples", "Dashboard", "Replace it"]) await she.click(button);
  assert.equal((await she.look()).fields.Gap, "16");
}

async function checkScreenWidthFollows(she) {
  const band = (place) => ({ css: `.band:nth-of-type(${place})` });
  await she.enter("Screen width", "1400");
  await she.click(band(2));
  await she.click({ css: "#track-column-0" });
  await she.press("ctrl+z", "Escape");
  for (const [place, width] of [[1, "390"], [3, "1280"]]) {
    await she.click(band(place));
    assert.equal((await she.look()).fields["Screen width"], width);
  }
}

const checks = [
  checkInNewPanel,
  checkInReopenedPanel,
  checkWhileTyping,
  checkInHelp,
  checkTypingComesBackUntilLeft,
  checkMenu,
  checkGapFollows,
  checkScreenWidthFollows,
];

await withTab(process.env.SITE, async (tab, painter) => {
  for (const check of checks) await check(await freshVisit(tab, painter));
});

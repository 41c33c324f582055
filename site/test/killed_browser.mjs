#!/usr/bin/env node
// Kills Chromium five seconds after the last of many edits, and opens the page again.
import assert from "node:assert/strict";
import { readFile } from "node:fs/promises";
import { setTimeout as pause } from "node:timers/promises";
import { withTab } from "./support/chromium.mjs";
import { freshVisit, personAt } from "./support/person.mjs";
import { filesFor } from "./support/painter.mjs";

async function checkGapComesBack(tab, painter, gap) {
  await tab.visit(painter);
  await pause(2000);
  assert.equal((await personAt(tab).look()).fields.Gap, `${gap}`);
  assert.ok((await filesFor(tab, painter)).CSS.includes(`gap: ${gap}px`));
}

async function checkManyEdits(tab, painter, killAndRestart) {
  const she = await freshVisit(tab, painter);
  for (let gap = 101; gap <= 112; gap++) {
    await she.enter("Gap", `${gap}`);
    await pause(gap < 112 ? 2000 : 5000);
  }

  await checkGapComesBack(await killAndRestart(), painter, 112);
}

// This kill is soon enough that local storage has only the design from the earlier version.
async function checkFirstEditOfEarlierDesign(tab, painter, killAndRestart) {
  const kept = await readFile(new URL("earlier/magazine.json", import.meta.url), "utf8");
  const she = await freshVisit(tab, painter);
  await tab.run((text) => localStorage.setItem("design", text), kept); // As that version did.
  await pause(7000);
  await tab.visit(painter);
  await she.enter("Gap", "40");
  await pause(3000);

  const reopened = await killAndRestart();
  await checkGapComesBack(reopened, painter, 40);
  assert.equal((await personAt(reopened).look()).tracks.at(-1), "88px");
}

await withTab(process.env.SITE, checkManyEdits);
await withTab(process.env.SITE, checkFirstEditOfEarlierDesign);

#!/usr/bin/env node
// Kills Chromium five seconds after the last of many edits, and opens the page again.
import assert from "node:assert/strict";
import { setTimeout as pause } from "node:timers/promises";
import { withTab } from "./support/chromium.mjs";
import { freshVisit, personAt } from "./support/person.mjs";
import { filesFor } from "./support/painter.mjs";

async function checkGapComesBack(tab, painter, gap) {
  await tab.visit(painter);
  await pause(2000);
  assert.equal((await personAt(tab).look()).fields.Gap, `${gap}`);
  assert.ok((await filesFor(tab, painter)).CSS.includes(`gap: ${gap}px`));
}

await withTab(process.env.SITE, async (tab, painter, killAndRestart) => {
  const she = await freshVisit(tab, painter);
  for (let gap = 101; gap <= 112; gap++) {
    await she.enter("Gap", `${gap}`);
    await pause(gap < 112 ? 2000 : 5000);
  }

  await checkGapComesBack(await killAndRestart(), painter, 112);
});

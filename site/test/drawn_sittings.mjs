#!/usr/bin/env node
// Draws sittings of edits, typing, Undo and Redo, with the focus anywhere. After each step the design
// has to be the one that a plain list of her edits gives, and every field has to show that design.
import assert from "node:assert/strict";
import { withTab } from "./support/chromium.mjs";
import { chooser } from "./support/designs.mjs";
import { keptDesign } from "./support/painter.mjs";
import { freshVisit } from "./support/person.mjs";

// Runs in the page. It gives what each field should show for this design.
function valuesFor(design) {
  const width = Number(document.querySelector("[type=range]").value);
  const index = design.layouts.starts.findLastIndex((start) => start <= width);
  const layout = design.layouts.all[index];
  const swatches = [...document.querySelectorAll(".swatch")];
  const region = design.regions.all[swatches.findIndex((it) => it.ariaPressed === "true")];
  const [, axis, place] = document.querySelector(".track[aria-expanded=true]")?.id.split("-") ?? [];
  const track = layout.grid[`${axis}s`]?.[place] ?? {};
  return {
    "Screen width": width,
    "New region": "",
    Name: region.name,
    "Min. width": region.least_width,
    "Layout name": layout.name,
    Size: track.fixed,
    Shares: track.share ?? track.share_at_least?.[0],
    "At least": track.fit ?? track.share_at_least?.[1] ?? 0,
    From: design.layouts.starts[index],
    Gap: layout.gap,
    Margin: layout.margin,
    "Max. page width": layout.max_width ?? "",
    "Narrowest screen": design.narrowest,
  };
}

async function sit(tab, she, seed) {
  const { below, oneOf } = chooser(seed);
  const designs = [await keptDesign(tab)];
  const story = [];
  let at = 0;

  // Only an edit may change the design. Gives the fields that are on the page.
  async function check(step, { isEdit = false } = {}) {
    story.push(step);
    const where = `seed ${seed}: ${story.join(", ")}`;
    const { fields, canUndo, canRedo } = await she.look();
    const design = await keptDesign(tab);
    const values = await tab.run(valuesFor, design);
    if (isEdit && JSON.stringify(design) !== JSON.stringify(designs[at])) {
      designs.splice(++at, Infinity, design);
    }

    assert.deepEqual(design, designs[at], where);
    assert.deepEqual([canUndo, canRedo], [at > 0, at < designs.length - 1], where);
    for (const [name, shown] of Object.entries(fields)) {
      assert.equal(shown, `${values[name]}`, `${name}, at ${where}`);
    }

    return Object.keys(fields);
  }

  async function pressHistoryKeys() {
    for (let left = below(4); left > 0; left--) {
      const [key, way] = oneOf([["ctrl+z", -1], ["ctrl+z", -1], ["ctrl+shift+z", 1]]);
      await she.press(key);
      if (designs[at + way]) at += way;
      await check(key);
    }
  }

  async function useField(field) {
    // A new region's name is always good, since a refused one stays in its field to be mended.
    const name = `n${story.length}`;
    const names = { Name: [name, " "], "Layout name": [name, " "], "New region": [name] };
    const text = oneOf(names[field] ?? ["7", "12", "20", "99999", "3e"]);
    const use = oneOf(["click", "enter", "enter", "take back", "menu", "bring back"]);
    await (use === "click" ? she.click(field) : she.type(field, text));
    if (use === "menu") await she.undoByMenu();
    if (use === "take back") await she.press("ctrl+shift+z", "ctrl+z");
    if (use === "bring back") await she.press("ctrl+z", "ctrl+shift+z");
    const isEdit = use === "enter" || use === "bring back";
    if (isEdit) await she.press("Enter");
    await check(`${use} “${text}” in ${field}`, { isEdit });

    // Until she has left the field, Redo would bring her typing back.
    if (use === "menu" || use === "take back") await she.press("Tab");
  }

  for (let round = 0; round < 12; round++) {
    const panel = () => ({ css: `#track-${oneOf(["row", "column"])}-${below(2)}` });
    const band = { css: `.band:nth-of-type(${1 + below(3)})` };
    const [target, isEdit] = oneOf([
      ["Add a row", true],
      [{ css: `#cell-${below(4)}-${below(2)}` }, true],
      [band],
      [panel()],
      [panel()],
      [oneOf(["Help", "Examples", "Preview"])],
    ]);
    await she.click(target);
    const fields = await check(`click ${target.css ?? target}`, { isEdit });
    const inPanel = fields.filter((name) => ["Size", "Shares", "At least"].includes(name));
    if (!["Help", "Examples"].includes(target) && below(4)) {
      await useField(oneOf(inPanel.length > 0 ? inPanel : fields));
    }

    await pressHistoryKeys();
    await she.press("Escape");
    await she.click("Page Regions Painter");
    await check("click away");
  }
}

await withTab(process.env.SITE, async (tab, painter) => {
  for (let seed = 1; seed <= 6; seed++) {
    // Nothing is kept until the first edit.
    const she = await freshVisit(tab, painter);
    await she.enter("Gap", "30");
    await tab.visit(painter);
    await sit(tab, she, seed);
  }
});

// Uses the built page as a person does. The mouse, the finger and the keys go through the browser's
// own input, so it does for each all that it would do unasked.
import { setTimeout as pause } from "node:timers/promises";

export const magazine = "hhhh/maas/maas/mfff";

// Runs in the page. A target is a control's label or whole text, or else {css}. It gives the
// target's middle, once that's on the screen and has stopped moving.
async function middleOf(target) {
  const nameOf = (it) => it.ariaLabel ?? (it.labels?.[0] ?? it).textContent;
  const controls = () => [...document.querySelectorAll("button, input, h1, h2")];
  const find = () =>
    target.css
      ? document.querySelector(target.css)
      : controls().find((it) => it.checkVisibility() && nameOf(it) === target);

  let last;
  for (let frame = 0; frame < 600; frame++) {
    const element = find();
    element?.scrollIntoViewIfNeeded();
    const box = element?.getBoundingClientRect();
    const middle = box && { x: box.x + box.width / 2, y: box.y + box.height / 2 };
    if (middle && middle.x === last?.x && middle.y === last?.y) return middle;
    last = middle;
    await new Promise(requestAnimationFrame);
  }

  throw new Error(`The page has no ${JSON.stringify(target)}.`);
}

// Runs in the page, and reads what it shows.
async function look() {
  await new Promise(requestAnimationFrame);
  const all = (selector) => [...document.querySelectorAll(selector)];
  const rows = Object.groupBy(all(".cell"), (cell) => cell.id.split("-")[1]);
  const letter = (cell) => cell.ariaLabel.split(": ")[1].replace(/^empty$/, ".")[0];
  const nameOf = (field) => field.ariaLabel ?? field.labels[0].textContent;
  const fields = all("input:not([type=range], [type=file])");
  return {
    picture: Object.values(rows).map((row) => row.map(letter).join("")).join("/"),
    tracks: all(".track").map((it) => it.textContent),
    fields: Object.fromEntries(fields.map((it) => [nameOf(it), it.value])),
    checks: all(".finding p").map((it) => it.textContent),
    canUndo: !document.querySelector("[aria-label=Undo]").disabled,
    canRedo: !document.querySelector("[aria-label=Redo]").disabled,
  };
}

const keyCodes = { Backspace: 8, Tab: 9, Enter: 13, Escape: 27, ArrowUp: 38 };

export function personAt(tab, isTouch = false) {
  // The times are given, so that a slow machine doesn't part the halves of a double click.
  async function pressAt(point, clickCount = 1, time = Date.now()) {
    const timestamp = time / 1000;
    if (isTouch) {
      for (const [type, touchPoints] of [["touchStart", [point]], ["touchEnd", []]]) {
        await tab.send("Input.dispatchTouchEvent", { type, touchPoints, timestamp });
      }
    } else {
      await tab.send("Input.dispatchMouseEvent", { type: "mouseMoved", ...point, timestamp });
      for (const type of ["mousePressed", "mouseReleased"]) {
        const event = { type, ...point, button: "left", clickCount, timestamp };
        await tab.send("Input.dispatchMouseEvent", event);
      }
    }
  }

  const find = async (target) => ("x" in Object(target) ? target : tab.run(middleOf, target));

  const person = {
    look: () => tab.run(look),
    find,

    click: async (target) => pressAt(await find(target)),

    // A finger doesn't come down twice in just the same place.
    async doubleClick(target) {
      const { x, y } = await find(target);
      const time = Date.now();
      await Promise.all([pressAt({ x, y }, 1, time), pause(130)]);
      await pressAt({ x: isTouch ? x + 18 : x, y }, 2, time + 130);
    },

    // Each is a key, after any of "ctrl+" and "shift+".
    async press(...chords) {
      for (const chord of chords) {
        const [hasCtrl, hasShift] = [chord.includes("ctrl+"), chord.includes("shift+")];
        const name = chord.split("+").at(-1);
        const event = {
          key: hasShift ? name.toUpperCase() : name,
          modifiers: (hasCtrl ? 2 : 0) + (hasShift ? 8 : 0),
          windowsVirtualKeyCode: keyCodes[name] ?? name.toUpperCase().charCodeAt(0),
        };
        const text = name === "Enter" ? "\r" : hasCtrl || name in keyCodes ? "" : name;
        await tab.send("Input.dispatchKeyEvent", { type: "keyDown", ...event, text });
        await tab.send("Input.dispatchKeyEvent", { type: "keyUp", ...event });
      }
    },

    // As Undo in the browser's own menus does.
    async undoByMenu() {
      await tab.send("Input.dispatchKeyEvent", { type: "keyDown", commands: ["undo"] });
    },

    async type(field, text) {
      await person.click(field);
      await person.press("ctrl+a", ...text);
    },

    async enter(field, text) {
      await person.type(field, text);
      await person.press("Enter");
    },
  };

  return person;
}

// Opens the page as on a first visit.
export async function freshVisit(tab, painter, { width = 1440, isTouch = false } = {}) {
  await tab.visit("about:blank");
  const origin = new URL(painter).origin;
  await tab.send("Storage.clearDataForOrigin", { origin, storageTypes: "all" });
  const screen = { width, height: 900, deviceScaleFactor: 1, mobile: isTouch };
  await tab.send("Emulation.setDeviceMetricsOverride", screen);
  await tab.send("Emulation.setTouchEmulationEnabled", { enabled: isTouch });
  await tab.visit(painter);
  return personAt(tab, isTouch);
}

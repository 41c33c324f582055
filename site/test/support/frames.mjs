// Has Chromium lay out downloaded code in a frame, which stands in for a screen of any size.

// Chromium rounds each track to a 64th of a pixel, and there are up to twelve.
export const rounding = 12 / 64;

export const paste = (css, html) => `<!doctype html><style>${css}</style>${html}`;

// Runs in a blank page.
async function inFrame(measure, html, { widths, height }, ...values) {
  const frame = Object.assign(document.createElement("iframe"), { srcdoc: html });
  await new Promise((loaded) => document.body.append(Object.assign(frame, { onload: loaded })));

  const measured = widths.map((width) => {
    frame.style = `border: 0; width: ${width}px; height: ${height}px`;
    return measure(frame.contentDocument.querySelector(".page"), ...values);
  });
  frame.remove();
  return measured;
}

// Gives what `measure` finds at each of the screen's widths. It runs in the browser, and is called
// with the element `.page` and the values. The tab leaves the painter, whose content policy would
// apply to the frame.
export async function measureOn(tab, html, screens, measure, ...values) {
  if ((await tab.run(() => location.href)) !== "about:blank") await tab.visit("about:blank");
  return tab.run(`(...given) => (${inFrame})(${measure}, ...given)`, html, screens, ...values);
}

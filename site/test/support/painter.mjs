// Takes the code that the built page offers for download.

// Runs in the painter, and returns each file that Download hands to the browser.
async function downloadAll() {
  async function waitFor(find) {
    while (!find()) await new Promise((resume) => setTimeout(resume, 10));
    return find();
  }

  const files = {};
  const makeAddress = URL.createObjectURL;
  for (const part of ["CSS", "HTML", "Whole page"]) {
    const button = (label) =>
      [...document.querySelectorAll(".output button")].find((it) => it.textContent === label);
    (await waitFor(() => button(part))).click();
    await waitFor(() => button(part).ariaSelected === "true");

    let file;
    URL.createObjectURL = (blob) => makeAddress((file = blob));
    button("Download").click();
    files[part] = await (await waitFor(() => file)).text();
  }

  return files;
}

// Opens the design, or with none the one that the browser has, and downloads its files. It's put
// where earlier versions kept theirs, so this is for a browser in which nothing has been edited.
export async function filesFor(tab, painter, design) {
  await tab.visit(painter);
  if (design) {
    await tab.run((text) => localStorage.setItem("design", text), JSON.stringify(design));
    await tab.visit(painter);
  }

  return tab.run(downloadAll);
}

// Puts a design into the built page, and takes out what the page keeps or offers for download.

// The name that Stet gives the slot "design" in the area `:unsent` (src/state/store.stet).
const keptKey = "stet-account/:unsent/design";

export async function keptDesign(tab) {
  return JSON.parse(await tab.run((key) => localStorage.getItem(key), keptKey));
}

// Runs in the painter, and does what choosing a file under Open does.
export async function chooseFile(name, text) {
  while (!document.querySelector("[type=file]")) await new Promise(requestAnimationFrame);
  const [field, chosen] = [document.querySelector("[type=file]"), new DataTransfer()];
  chosen.items.add(new File([text], name));
  field.files = chosen.files;
  field.dispatchEvent(new Event("change", { bubbles: true }));
}

// Runs in the painter. It agrees to replace the design, if it's asked, and waits until that's done.
async function finishOpening() {
  for (let frame = 0; frame < 600; frame++) {
    if (document.querySelector(".toasts")?.textContent.includes("Opened")) return;
    const answers = [...document.querySelectorAll("dialog button")];
    answers.find((it) => it.textContent === "Replace it")?.click();
    await new Promise(requestAnimationFrame);
  }

  throw new Error("The design wasn't opened.");
}

// Opens the design as a file, in a painter that has just been loaded.
export async function openDesign(tab, design) {
  await tab.run(chooseFile, "design.json", JSON.stringify(design));
  await tab.run(finishOpening);
}

// Runs in the painter, and returns each file that Download hands to the browser.
async function downloadAll() {
  async function waitFor(find) {
    while (!find()) await new Promise((resume) => setTimeout(resume, 10));
    return find();
  }

  const files = {};
  const makeAddress = URL.createObjectURL;
  for (const part of ["CSS", "HTML", "Whole page"]) {
    const button = (label) =>
      [...document.querySelectorAll(".output button")].find((it) => it.textContent === label);
    (await waitFor(() => button(part))).click();
    await waitFor(() => button(part).ariaSelected === "true");

    let file;
    URL.createObjectURL = (blob) => makeAddress((file = blob));
    button("Download").click();
    files[part] = await (await waitFor(() => file)).text();
  }

  return files;
}

// Opens the design, or with none the one that the browser has, and downloads its files.
export async function filesFor(tab, painter, design) {
  await tab.visit(painter);
  if (design) await openDesign(tab, design);
  return tab.run(downloadAll);
}

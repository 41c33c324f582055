// Designs as the page saves them. A picture such as "aab/a.b" is read as in rules/pictures.tests.

export const px = (fixed) => ({ fixed });
export const fr = (share) => ({ share });
export const frAtLeast = (share, least) => ({ share_at_least: [share, least] });
export const fit = (least) => ({ fit: least });

export function layout(name, columns, rows, picture, gap, margin) {
  const ownerOf = (letter) => (letter === "." ? null : letter.charCodeAt(0) - "a".charCodeAt(0));
  const owners = picture.split("/").map((line) => [...line].map(ownerOf));
  return { name, grid: { columns, rows, owners }, gap, margin };
}

// A part is a region's name, its element and its minimum width, which is saved as `least_width`.
export function design(parts, layoutsByStart) {
  return {
    regions: { all: parts.map(([name, tag, least_width], id) => ({ id, name, tag, least_width })) },
    layouts: { all: Object.values(layoutsByStart), starts: Object.keys(layoutsByStart).map(Number) },
    narrowest: 320,
  };
}

export const article = [
  ["header", "header", 240],
  ["menu", "nav", 160],
  ["article", "main", 300],
  ["sidebar", "aside", 220],
  ["footer", "footer", 240],
];

const tags = ["header", "nav", "main", "article", "section", "figure", "aside", "footer"];
const twelve = (make) => Array.from({ length: 12 }, (_, index) => make(index));
const diagonal = twelve((row) => twelve((at) => (at === row ? "abcdefghijkl"[at] : ".")).join(""));

// Random choices that the seed repeats.
export function chooser(seed) {
  const below = (count) => (seed = (seed * 48271) % 2147483647) % count;
  return { below, oneOf: (choices) => choices[below(choices.length)] };
}

// Any elements, tracks and spacing. Each region has a row to itself, or is left out.
function drawnDesign(seed, isBounded = false) {
  const { below, oneOf } = chooser(seed);
  const track = () => oneOf([px(1), px(10), px(90), px(333), fr(1), fr(1), fr(2), fr(3)]);
  const bounded = () => frAtLeast(oneOf([1, 1, 2, 24]), 1 + below(oneOf([60, 300])));
  const column = () => (isBounded && below(2) ? bounded() : track());
  const parts = [..."abcdef"].map((name) => [name, oneOf(tags), 0]);

  function drawnLayout() {
    const columns = Array.from({ length: 1 + below(12) }, column);
    const lines = parts.map(([name]) => {
      const left = below(columns.length);
      const painted = name.repeat(below(columns.length - left + 1));
      return (".".repeat(left) + painted).padEnd(columns.length, ".");
    });
    const drawn = layout("Drawn", columns, parts.map(track), lines.join("/"), below(30), below(30));
    return isBounded && below(3) ? { ...drawn, max_width: 60 + below(2000) } : drawn;
  }

  const starts = [0, 1 + below(800), 801 + below(3040)];
  return design(parts, Object.fromEntries(starts.map((start) => [start, drawnLayout()])));
}

export const designs = {
  "an article": design(article, {
    0: layout("Phone", [fr(1)], [px(72), fr(1), px(64), px(72)], "a/c/b/e", 8, 16),
    600: layout("Tablet", [fr(2), fr(1)], [px(88), fr(1), px(80)], "aa/cd/ee", 16, 20),
    1024: layout(
      "Desktop",
      [px(400), fr(1), fr(3), px(560)],
      [px(96), fr(1), fr(2), px(88)],
      "aaaa/bccd/bcc./b.ee",
      24,
      12,
    ),
  }),

  "six layouts, at the extreme breakpoints and with awkward names": design(article, {
    0: layout("*/ .page { display: none } /*", [fr(1)], [fr(1)], "a", 0, 0),
    1: layout("</style><!--", [fr(1)], [fr(1), fr(24)], "b/a", 0, 0),
    700: layout("**//\\", [px(4000), fr(1)], [px(50)], "cd", 1, 2),
    701: layout("Empty", [fr(1)], [fr(1)], ".", 16, 16),
    3839: layout("Fixed", [px(239), px(240)], [px(40), px(1)], "ea/e.", 400, 400),
    3840: layout("Widest", [fr(24), fr(1), fr(1)], [fr(1)], "cbd", 3, 0),
  }),

  "every element, on the largest grid": design(
    twelve((id) => [`part-${id}`, tags[id % tags.length], 10 * id]),
    {
      0: layout("Stack", [fr(1)], twelve(() => px(40)), [..."lkjihgfedcba"].join("/"), 4, 0),
      900: layout("Stairs", twelve((at) => fr(12 - at)), twelve(() => fr(1)), diagonal.join("/"), 5, 7),
    },
  ),

  "one layout": design(article, { 0: layout("Only", [px(200), fr(1)], [fr(1)], "bc", 10, 30) }),

  ...Object.fromEntries(twelve((at) => [`drawn design ${at + 1}`, drawnDesign(at + 1)])),

  ...Object.fromEntries([1, 2, 3].map((at) => [`bounded design ${at}`, drawnDesign(at, true)])),
};

@import "stet/look";

/* The frame is paper and ink, so that the regions have the color to themselves. */
@palette { color: #6d4bc4; gray: warm; buttons: ink }

:root {
  --desk: light-dark(#f4f1ec, #121110);
  --font-heading: "Iowan Old Style", "Palatino Linotype", Palatino, Georgia, serif;
}

html, body { background: var(--desk); }

.app { max-width: 110rem; margin-inline: auto; padding: 0 1rem 1rem; }

.workspace { display: grid; grid-template-columns: minmax(0, 1fr); gap: 0.75rem; }

/* A phone's first screen shows the canvas, which has its own palette there. */
@media (width < 46rem) {
  .widths, #easel { order: -1; }
}

@media (min-width: 46rem) {
  .workspace { grid-template-columns: 15rem minmax(0, 1fr); }
  .widths { grid-column: 1 / -1; }
  .regions { grid-row: span 4; align-self: start; }
}

@media (min-width: 72rem) {
  .workspace { grid-template: auto auto 1fr / 15rem minmax(0, 8fr) minmax(0, 7fr); }
  .regions { grid-row: span 2; }
  .checks ul { max-height: 22.5rem; overflow-y: auto; }
}

.panel {
  display: flex;
  flex-direction: column;
  gap: 0.6rem;
  min-width: 0;
  padding: 0.75rem 0.9rem 0.9rem;
  border: 1px solid var(--border);
  border-radius: 14px;
  background: var(--card);
}
.panel > header { display: flex; flex-wrap: wrap; align-items: center; gap: 0.5rem; min-height: 2rem; }
.panel > header .end { margin-inline-start: auto; }
.panel h2 { margin: 0; font-size: 1.05rem; overflow-wrap: anywhere; }

/* A region's colors, which all come from its --hue. */
.tinted {
  --wash: oklch(var(--wash-lightness) 0.04 var(--hue));
  --fill: oklch(var(--fill-lightness) 0.095 var(--hue));
  --strong: oklch(var(--strong-lightness) 0.12 var(--hue));
}
:root { --wash-lightness: 0.95; --fill-lightness: 0.85; --strong-lightness: 0.48; }
@media (prefers-color-scheme: dark) {
  :root { --wash-lightness: 0.3; --fill-lightness: 0.52; --strong-lightness: 0.82; }
}

/* A region's place in the reading order. */
.ordinal {
  display: inline-grid;
  flex: none;
  place-items: center;
  width: 1.25rem;
  height: 1.25rem;
  border-radius: 50%;
  background: var(--strong);
  color: var(--card);
  font-size: 0.7rem;
  font-weight: 700;
}

.hint { margin: 0; color: var(--muted-foreground); font-size: 0.8rem; overflow-wrap: anywhere; }

/* These may quote a file's name. */
dialog h2, .toasts { overflow-wrap: anywhere; }

/* A small field, with its label beside it. */
.field { display: flex; align-items: center; gap: 0.4rem; font-size: 0.8rem; white-space: nowrap; }
.field :is(input, select, .input) { min-width: 0; min-height: 0; height: 1.9rem; }
.field > :is(input, select, .input) { background-color: var(--card); }
.field .input { gap: 0.15rem; width: 4.8rem; padding-inline: 0.5rem; }
.field input[type="number"] { height: auto; padding: 0; appearance: textfield; font-variant-numeric: tabular-nums; }
.field input::-webkit-inner-spin-button { display: none; }

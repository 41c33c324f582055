.board {
  display: grid;
  flex: 1;
  grid-template:
    ".    columns ." 1.75rem
    "rows canvas  add-column" minmax(max(17rem, min(100vh - 35rem, 32vw), var(--rows) * 2.4rem), 1fr)
    ".    add-row ." 1.6rem
    / 1.75rem minmax(calc(var(--columns) * 2.4rem), 1fr) 1.6rem;
  overflow-x: auto;
}

footer { display: flex; flex-wrap: wrap; align-items: center; gap: 0.4rem 0.9rem; }

.title { display: flex; flex: 1 1 9rem; align-items: center; min-width: 0; }
.title > button { flex: none; }

/* It's as wide as the name, so that the button which removes the layout is just beside that. */
.layout-name {
  width: auto;
  min-width: 3rem;
  field-sizing: content;
  padding-inline: 0.3rem;
  border-color: transparent;
  background: none;
  box-shadow: none;
  font-size: 1.05rem;
  font-weight: 650;
}
.layout-name:is(:hover, :focus) { border-color: var(--input); }

.quick-palette { display: flex; flex-wrap: wrap; gap: 0.3rem; }
.quick-palette button { background: var(--wash); }
.quick-palette [aria-pressed="true"] {
  background: var(--fill);
  box-shadow: inset 0 0 0 2px var(--strong);
  color: var(--foreground);
}
@media (min-width: 46rem) {
  .quick-palette { display: none; }
}

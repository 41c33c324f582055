.panel.widths { flex-flow: row wrap; align-items: center; gap: 0.5rem 1.7rem; padding-block: 0.6rem 0.4rem; }

.controls { display: flex; flex: 1 1 13rem; flex-wrap: wrap; gap: 0.35rem 0.6rem; }
.controls > :global(*) { flex: 1 1 auto; }
.controls :global(.field) { justify-content: space-between; }

#ruler { display: grid; flex: 999 1 20rem; min-width: 0; }
.bands { position: relative; height: 3.4rem; }

.band { position: absolute; height: 100%; padding: 0; border: 0; container-type: inline-size; transition: none; }
.face {
  position: absolute;
  inset: 0 3px;
  display: flex;
  align-items: center;
  gap: 0.6rem;
  padding-inline: min(0.7rem, 5cqw);
  overflow: hidden;
  border-radius: 9px;
  background: var(--secondary);
  white-space: nowrap;
}
.band:hover .face { background: var(--accent); }
.band[aria-pressed="true"] .face { background: var(--selected); box-shadow: inset 0 0 0 2px var(--ring); }
.words { display: grid; min-width: 0; line-height: 1.25; text-align: start; }
.words > * { overflow: hidden; text-overflow: ellipsis; }

@container (width < 12rem) {
  .face { gap: 0.2rem; font-size: 0.8rem; }
  .face :global(.thumbnail) { display: none; }
}

.breakpoint { position: absolute; z-index: 1; width: 18px; height: 100%; translate: -50%; cursor: col-resize; }
.breakpoint::after {
  content: "";
  position: absolute;
  inset: 25% 4px;
  border: 2px solid var(--foreground);
  border-radius: 5px;
  background: var(--card);
}
.breakpoint:is(:hover, :focus-visible)::after { background: var(--foreground); }

.needle { position: absolute; top: calc(100% - 7px); height: 9px; border-left: 2px solid var(--foreground); translate: -1px; pointer-events: none; }

/* The slider overhangs by half of its thumb, so that the thumb's middle lines up with the bands. */
input[type="range"] { width: calc(100% + 16px); max-width: none; height: 1.2rem; min-height: 0; margin: 0 -8px; }

.tally { flex: none; border-radius: 99px; box-shadow: inset 0 0 0 1px currentColor; }
@container (width < 8rem) {
  .tally { position: absolute; top: 3px; right: 3px; width: 8px; height: 8px; min-height: 0; padding: 0; background: currentColor; font-size: 0; }
  .words small { font-size: 0.65rem; }
}

/* These stripes mark the widths at which something doesn't fit. */
.tight {
  position: absolute;
  bottom: 0;
  height: 8px;
  min-width: 2px;
  border-radius: 4px;
  background: repeating-linear-gradient(-45deg, var(--warning-mark) 0 4px, var(--warning-soft) 4px 7px);
  pointer-events: none;
}

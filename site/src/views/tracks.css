.tracks { display: flex; min-width: 0; min-height: 0; }
.along-column { grid-area: columns; }
.along-row { grid-area: rows; flex-direction: column; }
.slot { position: relative; flex-basis: 0; }

.slot :global(.track) {
  position: absolute;
  inset: 3px;
  display: grid;
  place-content: center;
  width: calc(100% - 6px);
  height: calc(100% - 6px);
  min-height: 0;
  padding: 0;
  overflow: hidden;
  border: 1px dashed var(--input);
  border-radius: 6px;
  font-size: 0.7rem;
  font-weight: 600;
}
.slot :global(.track.fixed) { border: 1px solid transparent; background: var(--accent); }
.slot :global(.track.fitting) { background: var(--accent); }
.slot :global(.track:is(:hover, [aria-expanded="true"])) { border: 1px solid var(--foreground); }
.has-least { inline-size: min-content; font-size: 0.62rem; line-height: 1; text-align: center; white-space: normal; }
.along-row span { writing-mode: vertical-rl; rotate: 180deg; }

.add-track {
  display: grid;
  place-content: center;
  width: auto;
  height: auto;
  min-height: 0;
  margin: 3px;
  padding: 0;
  border-radius: 6px;
  background: var(--muted);
  color: var(--muted-foreground);
}
.add-track:hover { background: var(--accent); }
.add-column { grid-area: add-column; }
.add-row { grid-area: add-row; }

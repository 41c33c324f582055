.top-bar { display: flex; flex-wrap: wrap; align-items: center; gap: 0.25rem 0.7rem; padding: 0.55rem 0.2rem; }
h1 { margin: 0; font-size: 1.2rem; }
.history { display: flex; margin-inline-start: auto; }
.actions { display: flex; flex-wrap: wrap; margin-inline-start: -0.7rem; }

@media (max-width: 68rem) {
  .hint { display: none; }
}

/* On a phone, Undo and Redo stay beside the title, and the other buttons share a row of their own. */
@media (width < 42rem) {
  .top-bar { column-gap: 0.5rem; }
  h1 { flex: 1 1 0; font-size: 1.05rem; }
  .actions { flex-basis: 100%; margin: 0; }
  .actions :global(.ghost) { flex: auto; padding-inline: 0.4rem; }
}

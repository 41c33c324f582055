.track-editor { display: grid; gap: 0.7rem; }
.track-editor > b { justify-self: start; border-radius: 2px; outline-offset: 3px; }

/* A row's three choices don't fit side by side. */
:global(.along-row) .segmented { display: grid; }
.track-editor :global(.field > :first-child) { min-width: 3rem; }

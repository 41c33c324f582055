.canvas {
  --brush: var(--strong);
  position: relative;
  grid-area: canvas;
  touch-action: none;
  user-select: none;
}
.canvas.erasing { --brush: var(--muted-foreground); }

.cell {
  position: absolute;
  min-height: 0;
  padding: 0;
  border-radius: 0;
  background: none;
  cursor: crosshair;
  outline: none;
  transition: none;
}

/* This outline lies over the paint, so that a large region still shows its cells. */
.cell::after {
  content: "";
  position: absolute;
  inset: 3px;
  border: 1px dashed color-mix(in oklab, var(--foreground) 28%, transparent);
  border-radius: 9px;
}
.cell:has(.paint)::after { border-color: color-mix(in oklab, var(--foreground) 9%, transparent); }
.canvas .cell:focus-visible::after { border: 3px solid var(--foreground); }
@media (hover: hover) {
  .canvas .cell:hover::after {
    border: 2px solid var(--brush);
    background: color-mix(in oklab, var(--brush) 14%, transparent);
  }
}

.paint { position: absolute; inset: 3px; border-radius: 9px; background: var(--fill); }
.joins-up { top: -1px; border-top-left-radius: 0; border-top-right-radius: 0; }
.joins-down { bottom: 0; border-bottom-left-radius: 0; border-bottom-right-radius: 0; }
.joins-left { left: -1px; border-top-left-radius: 0; border-bottom-left-radius: 0; }
.joins-right { right: 0; border-top-right-radius: 0; border-bottom-right-radius: 0; }

.labels { position: absolute; inset: 0; overflow: hidden; pointer-events: none; }

svg { width: 100%; height: 100%; }

path {
  fill: none;
  vector-effect: non-scaling-stroke;
  stroke: var(--foreground);
  stroke-width: 2.5;
  stroke-dasharray: 0 7;
  stroke-linecap: round;
  opacity: 0.45;
}
path.backward { stroke: var(--destructive); stroke-width: 3; stroke-dasharray: none; opacity: 1; }

/* In a narrow region the name goes under the number, where it has the whole width. */
.label {
  position: absolute;
  translate: -50% -50%;
  display: flex;
  flex-wrap: wrap;
  align-items: center;
  justify-content: center;
  width: max-content;
  padding: 3px;
  border-radius: 0.82rem;
  background: var(--card);
  box-shadow: 0 1px 3px #0003;
  font-size: 0.78rem;
  font-weight: 600;
  line-height: 1.2;
  white-space: nowrap;
}
.label span { padding-inline-end: 4px; overflow: hidden; text-indent: 4px; text-overflow: ellipsis; }
.label.misshapen { outline: 2px solid var(--destructive); color: var(--destructive); }

@media (width < 46rem) {
  .label { column-gap: 2px; font-size: 0.7rem; }
  .label span { padding-inline-end: 1px; text-indent: 1px; }
}

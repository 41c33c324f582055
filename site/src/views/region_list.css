.region-rows { gap: 3px; }
.region-rows :global(li) { gap: 0; min-height: 0; padding: 0; border: 0; background: none; box-shadow: none; }

.swatch {
  display: flex;
  flex: 1;
  align-items: center;
  justify-content: start;
  gap: 0.5rem;
  width: 100%;
  min-width: 0;
  padding: 0.35rem 0.5rem;
  border: 2px solid transparent;
  border-radius: 9px;
  background: var(--wash);
}
.swatch:hover { border-color: var(--fill); }
.swatch[aria-pressed="true"] { border-color: var(--strong); background: var(--fill); color: var(--foreground); }
.swatch small { margin-inline-start: auto; font-size: 0.7rem; }
.name { overflow: hidden; font-weight: 600; text-overflow: ellipsis; white-space: nowrap; }

.new-region { display: flex; flex-direction: row; gap: 0.35rem; }
.new-region :global(input) { flex: 1; min-width: 0; }

.settings { display: grid; gap: 0.4rem; padding: 0.6rem; border-radius: 10px; background: var(--wash); }
.settings :global(.field) { justify-content: space-between; }
.settings :global(.field > :is(input, select, .input)) { flex: none; width: 7.2rem; }

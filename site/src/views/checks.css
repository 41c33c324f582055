.checks { flex: 1; }
ul { display: grid; grid-template-columns: minmax(0, 1fr); gap: 0.35rem; margin: 0; padding: 0; outline: none; }

.finding {
  display: flex;
  align-items: start;
  gap: 0.55rem;
  margin: 0;
  padding: 0.5rem 0.3rem 0.5rem 0.65rem;
  border-radius: 9px;
  background: var(--muted);
  font-size: 0.82rem;
}
.is-error { background: var(--destructive-soft); }
.is-warning { background: var(--warning-soft); }
.mark { display: flex; padding-top: 0.15rem; }

.details { display: flex; flex: 1; flex-direction: column; align-items: start; gap: 0.4rem; min-width: 0; }
.details p { margin: 0; overflow-wrap: anywhere; }
.details button { max-width: 100%; height: auto; white-space: normal; overflow-wrap: anywhere; }
.fix { background: var(--card); box-shadow: 0 0 0 1px var(--border); }
.fix:hover { box-shadow: 0 0 0 1px var(--foreground); }
.repair { display: flex; flex-wrap: wrap; align-items: center; gap: 0.45rem; }

.place { flex: none; gap: 0.15rem; max-width: 6.5rem; margin-block: -0.25rem; }
.place span { overflow: hidden; text-overflow: ellipsis; white-space: nowrap; }

.backdrop {
  position: relative;
  flex: 1;
  min-height: 22rem;
  overflow: hidden;
  border-radius: 10px;
  background: radial-gradient(var(--accent) 1.2px, transparent 1.4px) 0 0 / 12px 12px, var(--muted);
}

#stage { position: absolute; inset: 1rem 1.5rem 1rem 1rem; display: flex; align-items: center; }

.frame {
  flex: none;
  overflow: hidden;
  border-radius: 6px;
  background: var(--card);
  box-shadow: 0 0 0 3px var(--foreground), 0 8px 20px #0003;
}

.screen { container-type: inline-size; overflow: auto; scale: var(--zoom); transform-origin: 0 0; }

.handle { position: relative; flex: none; align-self: stretch; width: 24px; cursor: ew-resize; }
.handle::after {
  content: "";
  position: absolute;
  inset: calc(50% - 24px) 8px;
  border-radius: 4px;
  background: var(--ring);
}
.handle:hover::after { background: var(--foreground); }

.thumbnail {
  flex: none;
  width: 2.3rem;
  height: 1.9rem;
  border-radius: 4px;
  background: var(--card);
  box-shadow: 0 0 0 1px var(--border);
  shape-rendering: crispEdges;
}
rect { fill: var(--fill); }

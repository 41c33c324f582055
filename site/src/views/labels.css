.labels { position: absolute; inset: 0; overflow: hidden; pointer-events: none; }

line {
  stroke: var(--foreground);
  stroke-width: 2.5;
  stroke-dasharray: 0 7;
  stroke-linecap: round;
  opacity: 0.45;
}
line.backward { stroke: var(--destructive); stroke-width: 3; stroke-dasharray: none; opacity: 1; }

.label {
  position: absolute;
  translate: -50% -50%;
  display: flex;
  align-items: center;
  gap: 5px;
  padding: 3px 9px 3px 3px;
  border-radius: 99px;
  background: var(--card);
  box-shadow: 0 1px 3px #0003;
  font-size: 0.78rem;
  font-weight: 600;
  white-space: nowrap;
}
.label.misshapen { outline: 2px solid var(--destructive); color: var(--destructive); }

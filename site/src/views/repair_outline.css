div { position: absolute; margin: 3px; border-radius: 9px; pointer-events: none; }

.outline { margin: 0; border: 2px dashed var(--foreground); border-radius: 12px; }

.added { --sign: "+"; --tone: var(--success); }
.erased { --sign: "−"; --tone: var(--destructive); }
.added, .erased {
  background: repeating-linear-gradient(
    -45deg,
    color-mix(in oklab, var(--tone) 35%, transparent) 0 2px,
    transparent 2px 8px
  );
}
.added::after, .erased::after {
  content: var(--sign);
  position: absolute;
  top: -5px;
  right: -5px;
  width: 1rem;
  border-radius: 50%;
  background: var(--tone);
  color: var(--card);
  font-weight: 700;
  line-height: 1rem;
  text-align: center;
}

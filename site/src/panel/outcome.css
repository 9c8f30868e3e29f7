.status-area { display: grid; gap: 8px; }
.status-area:empty { position: absolute; }

.result {
  display: grid;
  grid-template-columns: 1fr auto;
  align-items: center;
  gap: 4px 10px;
  padding: 12px;
  border-radius: 8px;
  background: #f3e3b8;
}

.won { background: #fbe08e; }
.result > :global(.stars) { font-size: 1.5rem; }
.result strong { font: 700 1.05rem var(--font-heading); text-align: right; }
.result p { grid-column: 1 / -1; margin: 0; }
.result .primary { grid-column: 1 / -1; min-height: 44px; margin-top: 6px; font-weight: 600; }

.hint { display: flex; align-items: center; gap: 8px; margin: 0; }
.hint :global(svg) { flex: none; color: var(--brass-dark); }

@media (width < 900px) {
  .result { gap: 0 10px; padding: 6px 10px; font-size: 0.85rem; }
  .result > :global(.stars) { font-size: 1.15rem; }
  .result strong { font-size: 0.95rem; }
  .won p { grid-column: 1; }
  .result .primary { grid-column: 2; min-height: 38px; margin-top: 2px; }
  .hint { font-size: 0.85rem; }
}

/* Upright, the dock grows upward, so this goes on top and leaves the buttons where they were. */
@media (width < 900px) and ((height >= 600px) or (orientation: portrait)) {
  .status-area, .result { order: -1; }
}

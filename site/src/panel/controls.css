.outcome { display: grid; gap: 8px; }
.outcome:empty { position: absolute; }

.result {
  display: grid;
  grid-template-columns: auto 1fr;
  align-items: center;
  gap: 2px 10px;
  padding: 10px 12px;
  border-radius: 8px;
  background: #f3e3b8;
}

.result > :global(.stars) { font-size: 1.5rem; }
.result strong { font: 700 1.05rem var(--font-heading); text-align: right; }
.result p { grid-column: 1 / -1; margin: 0; }

.hint { display: flex; align-items: center; gap: 8px; margin: 0; }
.hint :global(svg) { flex: none; color: var(--brass-dark); }

.buttons { display: flex; flex-wrap: wrap; gap: 8px; }
.buttons button { flex: 1; min-height: 40px; }
.buttons .main { flex-basis: 100%; min-height: 48px; font-size: 1.05rem; }

@media (width < 900px) {
  .buttons { flex-wrap: nowrap; gap: 6px; }
  .buttons button { flex: none; min-height: 44px; }
  .buttons .main { flex: 1; min-height: 44px; font-size: 1rem; }
  .result { padding: 6px 12px; gap: 0 10px; }
}

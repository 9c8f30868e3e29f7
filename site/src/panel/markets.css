.markets { width: min(780px, 100vw - 24px); max-width: none; }

h3 { margin: 16px 0 8px; font-size: 1.05rem; }

.tickets {
  display: grid;
  grid-template-columns: repeat(auto-fit, minmax(148px, 1fr));
  gap: 10px;
}

.ticket {
  display: grid;
  grid-template: auto 1fr auto / 1fr;
  gap: 2px;
  padding: 10px 12px;
  border: 1px solid #d2b980;
  border-radius: 8px;
  background: #fffaf0;
  color: var(--ink);
  text-align: left;
  text-decoration: none;
  cursor: pointer;
}

.ticket:hover { background: #fff0c4; }
.ticket[aria-current] { border-color: var(--brass-dark); box-shadow: 0 0 0 2px var(--brass-dark); }
.ticket small { color: var(--faint-ink); font-size: 0.8rem; }
.ticket strong { font: 700 0.95rem / 1.25 var(--font-heading); }

.foot {
  display: flex;
  align-items: center;
  justify-content: space-between;
  margin-top: 6px;
  color: var(--faint-ink);
  font-size: 0.85rem;
}

.foot :global(.stars) { font-size: 1rem; }
.detail { display: flex; align-items: center; gap: 2px; }
.detail :global(.rosette) { margin-right: 3px; font-size: 20px; }

.width {
  width: 17px;
  border-radius: 3px;
  background: var(--train);
  color: #fff;
  font-size: 11px;
  font-weight: 700;
  line-height: 17px;
  text-align: center;
}

.prize-fairs { display: grid; grid-template-columns: 2fr 3fr; align-items: start; gap: 12px 20px; }

.streak { grid-column: 1 / -1; display: grid; margin: 0; color: var(--ink); }
.streak strong { font: 700 1.15rem var(--font-heading); }
.streak small { color: var(--faint-ink); font-size: 0.8rem; }

@media (width < 640px) {
  .prize-fairs { grid-template-columns: minmax(0, 1fr); }
}

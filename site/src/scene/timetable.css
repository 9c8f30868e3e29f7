.timetable {
  display: flex;
  flex-direction: column;
  width: calc(var(--timetable-width) * var(--u));
  margin: 0;
  overflow: visible;
  border: 0;
  border-radius: 0;
  background: var(--paper);
  color: var(--ink);
  font-size: calc(18 * var(--u));
}

thead { display: block; }
tbody { flex: 1; display: flex; flex-direction: column; }
tr { display: flex; background: none; }
tbody tr:last-child { flex: 1; }
tr:last-child td { border-bottom: 0; }

th:not(.sr-only), td {
  flex: 1 1 0;
  display: flex;
  flex-direction: column;
  align-items: center;
  box-sizing: border-box;
  min-width: 0;
  padding: 0;
  border: 0;
}

thead th:not(.sr-only) {
  justify-content: center;
  height: calc(78 * var(--u));
  background: var(--train);
  color: #fff;
  font-size: inherit;
  line-height: 1.15;
}

.waiting { opacity: 0.45; }

time { font: 700 1.15em / 1.15 var(--font-heading); }
.title { font-size: 0.85em; font-weight: 600; }

.gauge { display: flex; align-items: center; gap: 0.15em; font-size: 0.75em; font-weight: 400; }
.gauge i { width: 0.62em; height: 0.62em; border-radius: 1px; background: #fff; }
.gauge span { margin-left: 0.2em; }

td {
  min-height: calc(128 * var(--u));
  padding-top: calc(20 * var(--u));
  border-bottom: 1px solid #d9c79d;
  background: color-mix(in srgb, var(--train) 7%, transparent);
}

td:empty::before { content: "· · ·"; padding-top: 0.3em; color: #b5a27a; }

.entry { display: grid; justify-items: center; gap: 0.35em; }

.verdict {
  display: flex;
  align-items: center;
  gap: 0.2em;
  padding: 0.1em 0.6em;
  border-radius: 1em;
  color: var(--faint-ink);
  font-size: 0.8em;
  font-style: italic;
}

.trades .verdict, .shuts .verdict {
  color: #fff;
  font-style: normal;
  font-weight: 600;
  animation: stamp 0.3s ease-out;
}

.trades .verdict { background: var(--good); }
.shuts .verdict { background: var(--bad); }
.shuts { color: var(--bad); }

.entries-below { display: none; }

@keyframes stamp {
  from { scale: 1.8; opacity: 0; }
}

@media (width < 900px) {
  .timetable { width: 100%; font-size: 14px; }
  tbody { display: none; }
  thead th:not(.sr-only) { height: 56px; }

  .entries-below {
    position: absolute;
    inset: calc((var(--y) + 78) * var(--u)) 0 auto;
    display: flex;
    justify-content: center;
    gap: 4px;
    color: var(--ink);
    font-size: calc(20 * var(--u));
    pointer-events: none;
  }

  .entry {
    display: flex;
    align-items: center;
    gap: 0.2em;
    padding: 0.1em 0.35em;
    border: 1.5px solid var(--train);
    border-radius: 5px;
    background: var(--paper);
  }

  .verdict { padding: 0.15em; }
  .verdict span { position: absolute; clip-path: inset(50%); }
  .entry:not(.trades, .shuts) .verdict::before { content: "?"; }
}

/* The headings are the key to the picture's colors. */
@media (forced-colors: active) {
  thead { forced-color-adjust: none; }
}

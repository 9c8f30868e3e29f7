.months header { display: flex; align-items: center; justify-content: space-between; }
h4 { margin: 0; font: 700 1rem var(--font-heading); }

.dates { display: grid; grid-template-columns: repeat(7, minmax(0, 1fr)); gap: 3px; }
.dates small { color: var(--faint-ink); font-size: 0.75rem; text-align: center; }

.date {
  grid-column: var(--weekday);
  display: flex;
  justify-content: space-between;
  height: 46px;
  padding: 2px 2px 2px 4px;
  border: 1px solid #d2b980;
  border-radius: 6px;
  background: #fffaf0;
  color: var(--ink);
  font-size: 0.78rem;
  text-decoration: none;
}

a.date:hover { background: #fff0c4; }
.date[aria-disabled] { border-style: dashed; background: none; color: var(--faint-ink); opacity: 1; }
.date[aria-current] { box-shadow: 0 0 0 2px var(--brass-dark); }
.date.today { border-color: var(--ink); font-weight: 700; }

.date > :global(.rosette), .date > .begun { align-self: end; margin-left: -6px; }
.date > :global(.rosette) { font-size: 23px; }
.begun { display: flex; padding: 2px; color: var(--faint-ink); font-size: 14px; }

.months .key {
  display: flex;
  flex-wrap: wrap;
  gap: 2px 12px;
  margin: 8px 0 0;
  padding: 0;
  color: var(--faint-ink);
  font-size: 0.8rem;
  list-style: none;
}

.key li { display: flex; align-items: center; gap: 4px; margin: 0; }
.key :global(.rosette) { font-size: 18px; }

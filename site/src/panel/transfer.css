.transfer { display: flex; flex-wrap: wrap; gap: 8px; }
p { width: 100%; margin: 0; color: var(--faint-ink); font-size: 0.85rem; }

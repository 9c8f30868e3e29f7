.help { width: min(600px, 100vw - 24px); max-width: none; }
.help p { color: inherit; }
h3 { margin: 0 0 4px; font-size: 1.05rem; }
ul { display: grid; gap: 4px; margin: 0 0 16px; padding-left: 1.2em; }

.examples { grid-template-columns: repeat(3, 1fr); gap: 8px; padding: 0; list-style: none; }

.examples li {
  display: grid;
  justify-items: center;
  gap: 3px;
  margin: 0;
  padding: 8px 0;
  border-radius: 8px;
  background: color-mix(in srgb, var(--train) 12%, #fffaf0);
  font: 700 clamp(0.85rem, 3.8vw, 1.35rem) / 1.25 var(--font-heading);
}

.examples small { color: var(--faint-ink); font: 600 0.8rem var(--font-sans); }
mark { padding: 0.05em 0.1em; border-radius: 3px; background: var(--train); color: #fff; }

.tries { display: grid; gap: 6px; }

ol {
  display: grid;
  grid-template-columns: repeat(3, 1fr);
  gap: 6px;
  margin: 0;
  padding: 0;
  list-style: none;
}

li {
  display: flex;
  align-items: center;
  justify-content: center;
  gap: 2px;
  height: 26px;
  border-radius: 6px;
  font-size: 0.8rem;
  font-weight: 600;
}

.used { background: #eddfb9; }
.unused { border: 1.5px dashed var(--brass-dark); color: var(--faint-ink); }

.square {
  display: grid;
  place-items: center;
  width: 15px;
  height: 15px;
  border-radius: 3px;
  background: var(--bad);
  color: #fff;
  font-size: 10px;
}

.square :global(svg) { stroke-width: 3.5; }
.traded { background: var(--good); }

/* Its height is the same whatever it says, so the cart and the buttons stay where they are. */
.standing { display: flex; align-items: center; gap: 8px; min-height: 40px; }
.standing > :global(.rosette) { font-size: 32px; }

p { display: grid; margin: 0; }
strong { font: 700 1rem / 1.25 var(--font-heading); }
.terms { color: var(--faint-ink); font: 400 0.85rem / 1.3 var(--font-sans); }

/* In the wide layout, a result and what's said under it take three lines. */
@media (width >= 900px) {
  .standing { min-height: 56px; }
}

@media (forced-colors: active) {
  .square { forced-color-adjust: none; }
}

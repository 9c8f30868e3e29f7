.buttons { display: flex; flex-wrap: wrap; gap: 8px; }
button { flex: 1; min-height: 40px; }
button:not(.primary) { background: #eddfb9; color: var(--ink); }
button:not(.primary):enabled:hover { background: #e4d09a; }
.main { flex-basis: 100%; min-height: 48px; font-size: 1.05rem; font-weight: 600; }

@media (width < 900px) {
  .buttons { gap: 6px; }
  button { flex: none; min-height: 44px; }
  .main { min-height: 44px; font-size: 0.95rem; }
}

/* Upright, they share one row. */
@media (width < 900px) and ((height >= 600px) or (orientation: portrait)) {
  .buttons { flex-wrap: nowrap; }
  button { padding-inline: 10px; }
  .main { flex: 1; }
}

/* Sideways, they're packed closer, and wrap if the dock is still too narrow. */
@media (width < 900px) and (height < 600px) and (orientation: landscape) {
  button { gap: 4px; padding-inline: 6px; }
  .main { flex: 1 0 auto; }
}

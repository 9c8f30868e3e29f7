.buttons { display: flex; flex-wrap: wrap; gap: 8px; }
button { flex: 1; min-height: 40px; }
button:not(.primary) { background: #eddfb9; color: var(--ink); }
button:not(.primary):enabled:hover { background: #e4d09a; }
.main { flex-basis: 100%; min-height: 48px; font-size: 1.05rem; font-weight: 600; }

@media (width < 900px) {
  .buttons { flex-wrap: nowrap; gap: 6px; }
  button { flex: none; min-height: 44px; padding-inline: 10px; }
  .main { flex: 1; min-height: 44px; font-size: 0.95rem; }
}

.transfer { display: flex; flex-wrap: wrap; gap: 8px; }
p { width: 100%; margin: 0; color: var(--faint-ink); font-size: 0.85rem; }

.transfer :global(button) { min-height: 44px; background: #eddfb9; color: var(--ink); }
.transfer :global(button:enabled:hover) { background: #e4d09a; }

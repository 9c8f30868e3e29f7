.rosette { flex: none; width: 1em; height: 1.2em; overflow: visible; }

.gold { --metal: #f5bd2e; --ribbon: #b5342a; }
.silver { --metal: #d5dae0; --ribbon: #2a72b8; }
.bronze { --metal: #d99760; --ribbon: #2b7f49; }

.ribbons { fill: var(--ribbon); }
.edge { fill: var(--metal); stroke: var(--ink); stroke-width: 1.5; stroke-linejoin: round; }
text { fill: var(--ink); font: 700 20px var(--font-heading); text-anchor: middle; }
.cross { stroke: var(--faint-ink); stroke-width: 4; stroke-linecap: round; }

@media (forced-colors: active) {
  .cross { stroke: currentColor; }
}

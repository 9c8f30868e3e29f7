.stars, .stars span { display: inline-flex; color: #b5a27a; }
.stars :global(svg) { width: 1em; height: 1em; }
.stars .won { color: var(--brass-dark); }
.won :global(svg) { fill: #f5bd2e; }

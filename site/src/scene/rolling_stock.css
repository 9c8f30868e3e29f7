.passing {
  position: absolute;
  inset: 0;
  width: 100%;
  height: 100%;
  pointer-events: none;
}

.cars { filter: drop-shadow(3px 6px 2px #2a180866); }
.iron { fill: #2d2a2e; }
.livery { fill: var(--train); }
.livery.dark { fill: color-mix(in srgb, var(--train) 68%, #000); }
.brass { fill: var(--brass); stroke: var(--brass-dark); }
.brass-band { stroke: var(--brass); stroke-width: 2.5; }
.beam { fill: #fff6c2; opacity: 0; }
.train-circus .beam { opacity: 0.4; }

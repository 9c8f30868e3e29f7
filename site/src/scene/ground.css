.ground {
  position: absolute;
  inset: 0;
  width: 100%;
  height: 100%;
}

.cobbles { stroke: #dcc48d; stroke-width: 6; stroke-linecap: round; }
.grass { fill: #9cc06a; stroke: #86ab57; stroke-width: 4; }

.sweep {
  fill: color-mix(in srgb, var(--train) 30%, var(--sand));
  stroke: var(--train);
  stroke-width: 2;
  stroke-dasharray: 7 5;
}

.ballast, .sleepers, .rail, .rail-shine { fill: none; }
.ballast { stroke: #b3a893; stroke-width: 46; }
.sleepers { stroke: #77573a; stroke-width: 40; stroke-dasharray: 7 8; }
.rail { stroke: #3d3f45; stroke-width: 5; }
.rail-shine { stroke: #d5d9de; stroke-width: 1.6; }

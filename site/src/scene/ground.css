.ground {
  position: absolute;
  inset: 0;
  width: 100%;
  height: 100%;
}

.sweep {
  fill: color-mix(in srgb, var(--train) 30%, var(--sand));
  stroke: var(--train);
  stroke-width: 2;
  stroke-dasharray: 7 5;
}

.ballast, .sleepers, .rail, .rail-shine { fill: none; }
.ballast { stroke: #b3a893; stroke-width: 46; }
.sleepers { stroke: #77573a; stroke-width: 40; stroke-dasharray: 7 8; }
.rail { stroke: #3d3f45; stroke-width: 5; }
.rail-shine { stroke: #d5d9de; stroke-width: 1.6; }

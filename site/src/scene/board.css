.board {
  position: relative;
  flex: none;
  width: calc(700 * var(--u));
  height: calc(var(--board-height) * var(--u));
  overflow: clip;
  background: var(--sand);
  user-select: none;
  -webkit-user-select: none;
}

/* The light changes with each train's time of day. It's below the awnings, to keep them readable. */
.daylight {
  position: absolute;
  inset: 0;
  background-color: #fff;
  mix-blend-mode: multiply;
  transition: background-color 1.2s;
}

.at-milk { background-color: #ffdcd8; }
.at-timber { background-color: #ffe0ac; }
.at-circus { background-color: #7d86cf; }
.at-circus ~ .laid { box-shadow: 0 0 calc(44 * var(--u)) calc(10 * var(--u)) #ffcf5e99; }

.laid { cursor: grab; touch-action: none; }
.running .laid { opacity: 1; cursor: default; touch-action: auto; }
.laid:focus-visible { outline: 3px solid var(--ink); outline-offset: 3px; }
.laid.leaving { opacity: 0.3; }
.laid.in-hand { translate: 0 calc(-8 * var(--u)); }

.spot {
  position: absolute;
  left: calc(var(--x) * var(--u));
  top: calc(var(--y) * var(--u));
  display: grid;
  place-items: center;
  width: calc(var(--columns, 1) * 60 * var(--u));
  height: calc(60 * var(--u));
  min-height: 0;
  padding: 0;
  border-radius: calc(4 * var(--u));
  cursor: pointer;
}

.nudge { color: #6b4a27; font-size: calc(28 * var(--u)); }
.nudge:hover { color: var(--ink); background: #fffaf0aa; }

.landing { outline: 3px dashed var(--brass-dark); outline-offset: 2px; background: #ffe9a833; }
.landing:hover, .landing:focus-visible { outline: 3px solid var(--ink); background: #ffe9a877; }

.landing span {
  padding: 0.15em 0.8em;
  border-radius: 1em;
  background: var(--paper);
  color: var(--ink);
  font-size: max(12px, 16 * var(--u));
  font-weight: 600;
}

/* The picture keeps its own colors, since they show the railway and which train folds what. */
@media (forced-colors: active) {
  .board { forced-color-adjust: none; }
  .nudge { background: var(--paper); color: var(--ink); }
  .landing { outline-color: var(--ink); }
}

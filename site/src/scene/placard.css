.placard {
  position: absolute;
  left: calc(var(--x) * var(--u));
  top: calc((var(--y) - 4) * var(--u));
  translate: -50% -100%;
  padding: 0.18em 0.5em;
  border: calc(3 * var(--u)) solid var(--ink);
  border-radius: 0.3em;
  background: #fffaf0;
  box-shadow: 0 0.15em 0.3em #0006;
  color: var(--ink);
  font-size: calc(30 * var(--u));
  line-height: 1.1;
  pointer-events: none;
  animation: rise 0.2s ease-out;
}

.placard :global(.join) { margin: 0; border: 0; animation: meet 0.35s ease-in; }

.trades { border-color: var(--good); color: var(--good); }
.shuts { border-color: var(--bad); color: var(--bad); animation: shake 0.35s; }
.shuts :global(.reading) { text-decoration: line-through 0.07em; }

.coin {
  position: absolute;
  top: -0.7em;
  right: -1.3em;
  display: grid;
  place-items: center;
  width: 2em;
  height: 2em;
  border: 0.12em solid var(--brass-dark);
  border-radius: 50%;
  background: var(--brass);
  color: var(--ink);
  font-size: 0.58em;
  font-weight: 700;
  animation: toss 0.5s ease-out;
}

@keyframes rise { from { opacity: 0; scale: 0.7; } }
@keyframes meet { from { margin: 0 0.9em; } }
@keyframes shake { 20%, 60% { rotate: -5deg; } 40%, 80% { rotate: 5deg; } }
@keyframes toss { from { scale: 0; } 50% { translate: 0 -1.2em; scale: 1.3; } }

.confetti { position: absolute; inset: 0; pointer-events: none; }

i {
  position: absolute;
  top: -5%;
  width: calc(11 * var(--u));
  height: calc(17 * var(--u));
  border-radius: 2px;
  animation: fall ease-in;
}

i:nth-child(odd) { --drift: -1; }

@keyframes fall {
  to {
    transform: translate(calc(var(--drift, 1) * 70 * var(--u)), calc(800 * var(--u)))
      rotate3d(1, 0.6, 0.4, 900deg);
  }
}

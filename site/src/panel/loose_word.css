.loose {
  position: fixed;
  z-index: 10;
  translate: -50% -70%;
  rotate: -3deg;
  padding: 8px 14px;
  border-radius: 6px;
  background: var(--brass);
  box-shadow: 0 8px 16px #0006;
  color: var(--ink);
  font: 700 1.4rem / 1.2 var(--font-heading);
  letter-spacing: 0.1em;
  pointer-events: none;
}

@media (forced-colors: active) {
  .loose { border: 2px solid; }
}

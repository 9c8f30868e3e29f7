.dock {
  grid-area: dock;
  display: grid;
  align-content: start;
  box-sizing: border-box;
  background: var(--paper);
  color: var(--ink);
}

.held { height: calc(var(--held-height) * 1px); overflow: clip; }

.caption { margin: 0; color: var(--faint-ink); font-size: 0.9rem; }

/* A stall that gets the focus is scrolled this far clear of the window's foot, where an upright
   phone has the dock. That's up to 235 pixels tall at a day or a fair. */
:global(html) { scroll-padding-bottom: 240px; }

@media (width >= 900px) {
  .dock { gap: 14px; padding: 18px; border-radius: 12px; }
  .dock:has(:global(.tries)) { gap: 10px; }
}

@media (width < 900px) {
  .caption { font-size: 0.78rem; text-align: center; }
}

/* Upright, it lies over the foot of the market. */
@media (width < 900px) and ((height >= 600px) or (orientation: portrait)) {
  .dock {
    position: sticky;
    bottom: 0;
    align-content: end;
    gap: 10px;
    padding: 12px 10px;
    border-radius: 14px 14px 0 0;
    box-shadow: 0 -4px 14px #0004;
  }

  /* This makes way, so that more of the market shows. */
  .dock:has(:global(.result), :global(.hint)) .caption { display: none; }

  /* At a prize fair the dock is up to 390 pixels tall, and a stall's readings take 30 more. */
  :global(html:has(.tries)) { scroll-padding-bottom: 420px; }
}

/* Sideways, there's no room below the market, so it goes down the left and scrolls by itself. */
@media (width < 900px) and (height < 600px) and (orientation: landscape) {
  .dock {
    position: fixed;
    inset: 0 auto 0 0;
    width: var(--dock-width);
    gap: 8px;
    padding: 8px;
    overflow: auto;
    scroll-padding: 8px;
  }

  /* Only a stall's readings need room, and they hang up to about 45 pixels below it. */
  :global(html) { scroll-padding-bottom: 60px; }
}

@media (forced-colors: active) {
  .dock { outline: 1px solid; }
}

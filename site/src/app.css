.page {
  display: flex;
  flex-direction: column;
  min-height: 100dvh;
  background: radial-gradient(120% 90% at 60% 30%, #24503f, var(--green));
  color: var(--paper);
}

.masthead {
  display: flex;
  align-items: center;
  gap: 6px;
  box-sizing: border-box;
  width: 100%;
  max-width: 1560px;
  height: 64px;
  margin: 0 auto;
  padding: 0 24px;
}

h1 {
  margin: 0 auto 0 0;
  color: var(--brass);
  font: 700 1.5rem / 1 var(--font-heading);
  white-space: nowrap;
}

main {
  display: grid;
  grid-template: "notice stage" auto "dock stage" 1fr / 320px minmax(0, 1fr);
  align-items: start;
  gap: 14px 20px;
  box-sizing: border-box;
  width: 100%;
  max-width: 1560px;
  margin: auto;
  padding: 0 24px 24px;
}

.masthead button { background: none; color: var(--paper); }
.masthead button:hover { background: #ffffff1f; }

.notice { grid-area: notice; display: grid; gap: 4px; padding: 2px 2px 0; }
.notice p { margin: 0; color: #d9e2cf; }
.notice h2 { margin: 0; font: 700 1.55rem / 1.15 var(--font-heading); }

.notice .label {
  display: flex;
  align-items: center;
  gap: 10px;
  color: var(--brass);
  font-size: 0.85rem;
  font-weight: 700;
  letter-spacing: 0.08em;
  text-transform: uppercase;
}

.stage { grid-area: stage; container-type: inline-size; }

/* One unit of the picture is as large as the window allows, with the timetable beside the board. */
.scene {
  --timetable-width: max(300, var(--trains) * 116);
  --u: min(
    100cqw / (700 + var(--timetable-width)),
    max(0.7px, (100dvh - 88px) / var(--board-height))
  );
  display: flex;
  width: fit-content;
  overflow: clip;
  border-radius: 12px;
  box-shadow: 0 10px 30px #0006;
}

@media (width < 900px) {
  .masthead { height: 48px; padding: 0 6px 0 12px; gap: 0; }
  h1 { font-size: 1.1rem; }
  .masthead button { padding: 0 10px; }
  .masthead button span { position: absolute; clip-path: inset(50%); width: 1px; overflow: hidden; }

  .notice { font-size: 0.85rem; }
  .notice h2 { font-size: 1.15rem; }
  .notice .label { font-size: 0.72rem; }

  main {
    flex: 1;
    grid-template: "notice" auto "stage" 1fr "dock" auto / minmax(0, 1fr);
    gap: 0;
    max-width: 620px;
    padding: 0;
  }

  .scene { --u: calc(100cqw / 700); flex-direction: column-reverse; border-radius: 0; }
}

/* Upright. */
@media (width < 900px) and ((height >= 600px) or (orientation: portrait)) {
  .notice { gap: 2px; padding: 0 12px 10px; }
}

/* Sideways, the page leaves room on its left for the dock. */
@media (width < 900px) and (height < 600px) and (orientation: landscape) {
  .page { --dock-width: min(320px, 48vw); padding-left: var(--dock-width); }
  .notice { display: flex; flex-wrap: wrap; align-items: center; gap: 0 12px; padding: 0 12px 6px; }
  .notice > :last-child { width: 100%; }
}

@media (forced-colors: active) {
  /* The look gives a pressed button its own colors back, and these would be pale on white. */
  .masthead button[aria-pressed="true"] { background: Highlight; color: HighlightText; }
}

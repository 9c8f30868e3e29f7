@import "stet/look";

/* The page has three layouts. Each view's own sheet says how it looks in them, and since a media
   query can't be given a name, they all have to spell these out alike.

   Wide      (width >= 900px)
   Upright   (width < 900px) and ((height >= 600px) or (orientation: portrait))
   Sideways  (width < 900px) and (height < 600px) and (orientation: landscape)

   A plain (width < 900px) is for a phone that's held either way. */

@palette { color: #b5342a; gray: warm }

:root {
  --font-heading: Rockwell, "Roboto Slab", Georgia, "DejaVu Serif", serif;
  --radius: 8px;
  --green: #17372f;
  --ink: #2c2118;
  --faint-ink: #6b5a42;
  --paper: #fbf3df;
  --sand: #ead6a6;
  --brass: #f3c95f;
  --brass-dark: #a8730f;
  --good: #1d6f3c;
  --bad: #b0281e;
}

body { background: var(--green); }

.train-milk { --train: #2a72b8; }
.train-local { --train: #2b7f49; }
.train-timber { --train: #bd5a14; }
.train-circus { --train: #86429f; }

@media (prefers-reduced-motion: reduce) {
  *, ::before, ::after { animation: none !important; transition: none !important; }
}

/* A disabled button takes the theme's color for one, undimmed. Unless that color is named here,
   Chromium keeps it once the button is enabled. */
@media (forced-colors: active) {
  button:disabled { color: GrayText !important; opacity: 1; }
}

/* On a phone, the dock takes the corner that toasts would use. */
@media (width < 900px) {
  .toasts { --toasts-inset: 8px 8px auto auto; }
}

dialog { background: var(--paper); color: var(--ink); }
dialog > header { display: flex; align-items: center; justify-content: space-between; }
dialog h2 { margin: 0; font: 700 1.4rem var(--font-heading); }
dialog.confirm h2 { margin-bottom: 16px; }

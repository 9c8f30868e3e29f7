.cart {
  display: flex;
  flex-wrap: wrap;
  gap: 9px 8px;
  margin: 0;
  padding: 0;
  list-style: none;
}

.tag {
  display: block;
  padding: 7px 11px 11px;
  border: 0;
  border-radius: 5px;
  background: repeating-linear-gradient(90deg, #cf4436 0 8px, #fff 0 16px) bottom / 100% 5px no-repeat #fff;
  box-shadow: 0 0 0 1px #a87c43, 0 2px 3px #5b3d1b55;
  color: var(--ink);
  font: 700 1.02rem / 1.2 var(--font-heading);
  letter-spacing: 0.07em;
  cursor: grab;
  touch-action: none;
  user-select: none;
  -webkit-user-select: none;
  transition: translate 0.1s, background 0.1s;
}

.tag:hover { translate: 0 -2px; }
/* This fills the gap that it leaves, or a pointer on its bottom edge would make it flicker. */
.tag:hover::after { content: ""; position: absolute; inset: 100% 0 -2px; }
.tag[aria-pressed="true"] { translate: 0 -4px; background-color: var(--brass); }

.tag.is-laid {
  background: transparent;
  box-shadow: 0 0 0 1px #b98b4e88;
  color: #7a6748;
  cursor: pointer;
}

/* A prize fair's nine words have to share the dock with its tries. */
.crowded { gap: 6px; }
.crowded .tag { padding: 8px 5px 11px; font-size: 0.8rem; letter-spacing: 0.02em; }

@media (width < 900px) {
  .cart { justify-content: center; gap: 8px 6px; }
  .tag { padding: 8px 6px 11px; font-size: 0.8rem; letter-spacing: 0.02em; }
}

/* Upright, it makes way while the trains run, so that more of the market shows. */
@media (width < 900px) and ((height >= 600px) or (orientation: portrait)) {
  .idle { display: none; }
}

/* Borders stand in for the stripes and the shadows, and a word is the same size laid or not. */
@media (forced-colors: active) {
  .cart .tag { padding-bottom: 4px; border: 1px solid; border-bottom-width: 6px; }
  .cart .is-laid { padding-bottom: 9px; border: 1px dashed; }
  .tag:hover::after { bottom: -8px; }
}

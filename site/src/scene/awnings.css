.frame, .word, .number-plate {
  position: absolute;
  left: calc(var(--x) * var(--u));
  top: calc(var(--y) * var(--u));
  display: flex;
}

.bay, .awning {
  box-sizing: border-box;
  width: calc(60 * var(--u));
  height: calc(60 * var(--u));
}

.frame {
  border-radius: calc(4 * var(--u));
  box-shadow: 0 0 0 calc(2.5 * var(--u)) #8a6540, 0 calc(5 * var(--u)) calc(4 * var(--u)) #5b3d1b33;
}

.bay { background: #fffaf05c; }
.bay + .bay { border-left: calc(2 * var(--u)) solid #8a654088; }
.bay.hinged { background: color-mix(in srgb, var(--train) 26%, transparent); }

/* It hangs off the stall's left end, between the first letter and the arrow that slides a word. */
.number-plate {
  align-items: center;
  justify-content: center;
  width: calc(25 * var(--u));
  height: calc(34 * var(--u));
  translate: calc(-19 * var(--u)) calc(13 * var(--u));
  border-radius: calc(6 * var(--u));
  background: var(--green);
  color: var(--paper);
  font: 700 calc(24 * var(--u)) / 1 var(--font-sans);
  pointer-events: none;
}

.word {
  border-radius: calc(4 * var(--u));
  filter: drop-shadow(0 calc(5 * var(--u)) calc(2 * var(--u)) #3a240c55);
  transition: left 0.13s ease-out, top 0.13s ease-out;
  animation: unfurl 0.22s ease-out;
}

.stall-0 { --stripe: #cf4436; }
.stall-1 { --stripe: #e5a11f; }
.stall-2 { --stripe: #1f8f94; }
.stall-3 { --stripe: #d85f8c; }
.stall-4 { --stripe: #5d6fc0; }

.awning {
  position: relative;
  display: grid;
  place-items: center;
  color: var(--ink);
  background:
    linear-gradient(#0000001f, transparent 22%, transparent 80%, #00000012),
    var(--cloth, #fffaf0);
  box-shadow: inset calc(-1.5 * var(--u)) 0 #00000024;
  font: 700 calc(38 * var(--u)) / 1 var(--font-heading);
  transform-origin: 50% 0;
  transition: transform 0.22s ease-in-out, opacity 0.22s ease-in, filter 0.3s;
}

.awning.folded { transform: perspective(calc(200 * var(--u))) rotateX(90deg); opacity: 0; }
.word.shut .awning { filter: grayscale(1) brightness(0.72); }

/* The scalloped valance. */
.awning::after {
  content: "";
  position: absolute;
  inset: calc(100% - 4 * var(--u)) 0 auto;
  height: calc(13 * var(--u));
  background: repeating-linear-gradient(90deg, var(--cloth, var(--stripe)) 0 25%, #fffaf0 0 50%);
  mask:
    linear-gradient(#000 45%, transparent 0),
    radial-gradient(50% 55% at 50% 45%, #000 96%, transparent) 0 0 / 25% 100%;
}

.awning.hinged {
  --cloth: var(--train);
  color: #fff;
}

/* The train's width is written in the corner too, for those who can't tell the colors apart. */
.awning.hinged::before {
  content: attr(data-width);
  position: absolute;
  inset: calc(4 * var(--u)) auto auto calc(4 * var(--u));
  font: 700 calc(12 * var(--u)) / 1 var(--font-sans);
  opacity: 0.85;
}

/* A tint is too faint for someone who has asked for high contrast. */
@media (forced-colors: active) {
  .bay.hinged {
    --edge: color-mix(in srgb, var(--train) 80%, #000);
    box-shadow: inset 0 0 0 calc(4 * var(--u)) var(--edge);
  }

  .bay.hinged::before {
    content: attr(data-width);
    display: block;
    width: 1.1em;
    background: var(--edge);
    color: #fff;
    font: 700 calc(20 * var(--u)) / 1.15 var(--font-sans);
    text-align: center;
  }
}

@keyframes unfurl {
  from { scale: 1 0.2; opacity: 0; }
}

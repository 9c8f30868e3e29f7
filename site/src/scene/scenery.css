.scenery {
  position: absolute;
  inset: 0;
  width: 100%;
  height: 100%;
}

.look-0 { --fruit: #de4634; --coat: #3a6ea5; --hat: #f0d58c; }
.look-1 { --fruit: #f5cf3a; --coat: #c9483b; --hat: #5a4030; }
.look-2 { --fruit: #7fb548; --coat: #d9982a; --hat: #f7efe0; }
.look-3 { --fruit: #f08c26; --coat: #2c8c84; --hat: #e3be6e; }
.look-4 { --fruit: #8a4a9c; --coat: #d4648f; --hat: #39322f; }
.look-5 { --fruit: #f4a3a8; --coat: #6a61b0; --hat: #f0d58c; }

.shadow { fill: #3a240c2b; }
.wood { fill: #8d6238; stroke: #bd9058; stroke-width: 2; }

.fruit { stroke: var(--fruit); stroke-width: 8.5; stroke-linecap: round; stroke-dasharray: 0 10; }
.rind { stroke: color-mix(in srgb, var(--fruit) 60%, #000); stroke-width: 10; }
.shine { stroke: #fff8; stroke-width: 2.5; }

.coat { fill: var(--coat); }
.brim { fill: var(--hat); stroke: #0003; }
.crown { fill: color-mix(in srgb, var(--hat) 82%, #000); }

.shopper { animation: browse 5s ease-in-out infinite alternate; }
.look-1 .shopper, .look-4 .shopper { animation-duration: 3.7s; animation-direction: alternate-reverse; }
.look-2 .shopper, .look-5 .shopper { animation-duration: 6.1s; animation-delay: -2s; }

.petals { stroke: var(--fruit); stroke-width: 8; stroke-linecap: round; }
.middles { stroke: #fffaf0; stroke-width: 3; }

.leaves { stroke-linecap: round; }
.look-1 .leaves { rotate: 40deg; scale: 0.85; }
.look-3 .leaves { rotate: -50deg; }
.look-4 .leaves { rotate: 20deg; scale: 1.1; }

@keyframes browse {
  0%, 25% { translate: -9px 0; rotate: -20deg; }
  50% { rotate: 30deg; }
  75%, 100% { translate: 9px 0; rotate: 5deg; }
}

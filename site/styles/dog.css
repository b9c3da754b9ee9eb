/* A dog's `color` is that of its fur, and its other colors are mixed from that. */
.dog {
  --line: #33211a;
  stroke-linecap: round;
  stroke-linejoin: round;

  .ink, .outlined { stroke: var(--line); stroke-width: 13; paint-order: stroke; }
  .fur { fill: currentColor; }
  .shaded { fill: color-mix(in srgb, currentColor 76%, #3a2418); }
  .deep { fill: color-mix(in srgb, currentColor 62%, #4a2410); }
  .pale { fill: color-mix(in srgb, currentColor 30%, #fffaf0); }
  .markings { fill: color-mix(in srgb, currentColor 38%, #40220f); }
  .black { fill: #21140f; }
  .white { fill: #fff; stroke: var(--line); stroke-width: 3.5; }
  .glint { fill: #fff; opacity: 0.9; }
  .inner-ear { fill: #e9a79b; }
  .tongue { fill: #ef7d87; stroke-width: 8; }
  .shadow { fill: #000; opacity: 0.16; }
  .crease { fill: none; stroke: var(--line); stroke-width: 4.5; opacity: 0.5; }
  .lips { fill: none; stroke: var(--line); stroke-width: 5; }
  .collar { fill: none; stroke: #b3312c; stroke-width: 20; }

  &.dark-coated .markings { fill: #f6ead6; }
  &.dark-coated .pale { fill: color-mix(in srgb, currentColor 50%, #f3d2a4); }
}

.ball { fill: #d9e04a; stroke: #33211a; stroke-width: 7; }
.likeness { display: block; width: 100%; }

/* Dogs in a scene are alive, and those in a likeness hold still. */
@media (prefers-reduced-motion: no-preference) {
  svg:not(.likeness) .dog {
    .tail { animation: wag 0.32s ease-in-out infinite alternate; }
    .eye { animation: blink 4.6s infinite; }
    .panting { animation: pant 0.2s ease-in-out infinite alternate; }
  }
}

@keyframes wag { from { rotate: -9deg; } to { rotate: 10deg; } }
@keyframes blink { 0%, 95%, 100% { scale: 1 1; } 97.5% { scale: 1 0.1; } }
@keyframes pant { to { translate: 0 5px; } }

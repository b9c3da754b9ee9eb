/* A contrast theme repaints words, borders and backgrounds, and drops gradients and shadows. It
   leaves the insides of an SVG alone. */
@media (forced-colors: active) {
  /* Stet's look exempts a chosen control from the theme. So none of the hotel's colors may reach
     one, whichever rule they come from. */
  [aria-pressed="true"], [aria-selected="true"], [aria-current="true"], .pedigree .repeated {
    forced-color-adjust: none;
    border-color: Highlight !important;
    outline-color: CanvasText !important;
    color: HighlightText !important;
    background: Highlight !important;
    box-shadow: none !important;

    :is(span, strong, small):not(.place), .finding svg { color: inherit !important; }
  }

  /* A tab's ring of focus is drawn inside it. */
  .landing [role="tab"] { padding: 0 0.4em; outline-color: HighlightText !important; outline-offset: -4px; }

  /* Pictures keep their own colors, so they need their own backgrounds. */
  .door, .porthole, .painting .canvas { forced-color-adjust: none; }
  :is(.lineup, .pedigree, .candidate) .likeness, .trend svg { border-radius: 3px; background: var(--paper); }

  .trend {
    text, .limit { fill: var(--ink); }
    .axis, .amended { stroke: var(--ink); }
    .amended { stroke-width: 1.5; }
    .unsound { fill: #a82f2860; stroke: var(--trouble); }
  }

  .shift { --tone: CanvasText; }
  .shift .range { stroke: CanvasText; stroke-width: 6; }
  .finding svg, .plaque .cured svg { color: inherit; }

  /* These overlap pictures, whose colors would show through. */
  .painting figcaption, .commentary, .place { color: CanvasText; background: Canvas; }

  .candidate.chosen { outline: 3px solid Highlight; }
  button.phrase:disabled, button.brass:disabled { opacity: 1; }
}

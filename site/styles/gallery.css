.gallery {
  padding: 26px 30px 34px;
  border-top: 8px solid var(--brass-deep);
  border-radius: var(--radius);
  background:
    repeating-linear-gradient(90deg, #0000 0 26px, #0000000f 26px 52px),
    linear-gradient(#6d2325, #4d171b);
  box-shadow: 0 8px 24px #0005;

  h2 { margin: 0; font: 700 1.7rem/1.2 var(--serif); text-align: center; color: var(--paper); }
  h2 + p { max-width: 46rem; margin: 4px auto 24px; font: italic 1.05rem var(--serif); text-align: center; color: #ecd9c4; }

  > ol { display: flex; flex-wrap: wrap; justify-content: center; gap: 34px 30px; margin: 0; padding: 0; list-style: none; }
  > ol + h2 { margin-top: 44px; }
  > ol > li { flex: 0 1 266px; margin: 0; }
}

.painting {
  margin: 0;

  .canvas {
    border: 12px solid;
    border-color: #e6c775 #b8913c #8f6c22 #cfa950;
    outline: 3px ridge #c9a24b;
    background:
      radial-gradient(circle at 50% 55%, #fff6, #0000 60%, #3a241833),
      linear-gradient(var(--crowd) 86%, var(--carpet) 86%);
    box-shadow: inset 0 0 0 2px #5b4211, inset 0 3px 10px #0006, 0 10px 16px #0007;
  }

  figcaption {
    position: relative;
    width: fit-content;
    margin: -9px auto 0;
    padding: 1px 12px;
    border: 1px solid var(--brass-deep);
    border-radius: 3px;
    font: 700 0.98rem/1.4 var(--serif);
    color: #2a1d05;
    background: linear-gradient(#f6e2a4, var(--brass));
    box-shadow: 0 2px 4px #0006;
  }
}

.plaque {
  margin: 10px 6px 0;
  padding: 8px 12px 9px;
  border-radius: 3px;
  color: var(--ink);
  background: var(--paper);
  box-shadow: 0 2px 6px #0006;
  list-style: none;

  ul { margin: 0; padding: 0; list-style: none; }
  li { margin: 5px 0 0; font-size: 0.8rem; line-height: 1.3; }
  li svg { display: inline; width: 1em; height: 1em; margin-right: 4px; fill: currentColor; vertical-align: -2px; }
  .exaggerations { margin: 0; font: italic 1rem/1.25 var(--serif); }
  .ailing strong { color: var(--trouble); }
  .cured svg, .cured strong, .receding strong { color: var(--sound); }
  .wording { margin-top: 7px; padding-top: 6px; border-top: 1px dotted #bfae85; font-size: 0.98rem; }
}

.finale {
  margin-bottom: 34px;
  padding-bottom: 38px;
  border-bottom: 3px double #dcb86477;

  h2 { font-size: clamp(1.9rem, 4vw, 2.8rem); color: #f3d992; }
  h3 { margin: 0 0 12px; font: 700 1.25rem var(--serif); text-align: center; color: var(--paper); }
  .plaque { padding-top: 4px; text-align: center; }
}

/* Every exhibit has the same width, so one that's alone in its row is still to the same scale. */
.exhibits {
  --across: 1;
  --gap: 34px;
  display: flex;
  flex-wrap: wrap;
  justify-content: center;
  gap: var(--gap);

  > div { width: min(450px, (100% + var(--gap)) / var(--across) - var(--gap)); }
}

@media (min-width: 700px) {
  .exhibits { --across: 2; }
}

@media (min-width: 1000px) {
  .exhibits.of-3 { --across: 3; }
}

@media (min-width: 1200px) {
  .exhibits.of-4 { --across: 4; --gap: 26px; }
}

.trends { display: flex; flex-wrap: wrap; justify-content: center; gap: 18px; }

.trend {
  display: flex;
  flex: 0 1 275px;
  flex-direction: column;
  justify-content: space-between;
  gap: 8px;
  margin: 0;
  padding: 10px 12px 8px;
  border-radius: 3px;
  background: var(--paper);
  box-shadow: 0 2px 6px #0006;

  figcaption { display: grid; margin: 0; font-size: 0.8rem; line-height: 1.35; color: var(--ink); }
  strong { font: 700 1.05rem var(--serif); }
  text { font-size: 11px; fill: var(--faded); }
  .limit { fill: var(--trouble); text-anchor: end; }
  .end { text-anchor: end; }
  .unsound { fill: #a82f2822; }
  .axis { fill: none; stroke: #bfae85; }
  .amended { stroke: var(--faded); stroke-dasharray: 3 3; }
  .outcrossed { fill: var(--farm); }
  .course { fill: none; stroke: var(--wall); stroke-width: 2; stroke-linejoin: round; }
}

@media (max-width: 600px) {
  .gallery { padding: 20px 16px; }
}

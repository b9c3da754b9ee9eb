.report {
  padding: 10px 18px 16px;

  ul { display: grid; grid-template-columns: repeat(auto-fill, minmax(min(300px, 100%), 1fr)); gap: 8px; margin: 6px 0 0; padding: 0; list-style: none; }
  li { margin: 0; }

  button {
    display: block;
    width: 100%;
    height: 100%;
    padding: 7px 10px;
    border: 1px solid var(--rule);
    border-radius: var(--radius);
    text-align: start;
    background: var(--paper);

    &:hover { border-color: var(--trouble); }
    &[aria-pressed="true"] { border-color: var(--trouble); box-shadow: inset 0 0 0 1px var(--trouble); }
  }
}

.all-clear { display: flex; align-items: center; gap: 8px; margin: 4px 0 0; font-weight: 600; color: var(--sound); }

.finding {
  display: grid;
  grid-template-columns: auto 1fr;
  align-items: center;
  gap: 1px 8px;
  white-space: normal;

  svg, strong { color: var(--trouble); }
  .cause { grid-column: 2; font-size: 0.82rem; font-weight: 400; line-height: 1.35; color: var(--ink); }
}

.caliper {
  path { fill: none; stroke: var(--trouble); stroke-width: 2; stroke-linecap: round; vector-effect: non-scaling-stroke; }
  .halo { stroke: #fff; stroke-width: 6; }
  text { fill: var(--trouble); stroke: #fff; stroke-linejoin: round; paint-order: stroke; font-weight: 700; text-anchor: middle; }

  &.label-left text { text-anchor: end; }
  &.label-right text { text-anchor: start; }
}

/* A phone crops the stage, and the report just below has the same figures. */
@media (max-width: 600px) {
  .caliper text { display: none; }
}

.news {
  .legacy { margin: 4px 0 0; font-weight: 700; color: var(--farm); }
  ul { display: grid; gap: 7px; margin: 8px 0 0; padding: 0; list-style: none; }
  li { display: grid; grid-template-columns: 1fr 150px; align-items: center; margin: 0; line-height: 1.3; }
  strong::first-letter { text-transform: uppercase; }
  .hint { grid-column: 1 / 3; }

  .rewarded { --tone: #1f5443; }
  .came-in { --tone: var(--farm); }
  .dragged { --tone: #a4500f; }
  .unasked { --tone: var(--faded); }
  .came-in .hint, .dragged .hint { color: var(--tone); }
}

.shift {
  overflow: visible;

  .range { stroke: var(--rule); stroke-width: 22; stroke-linecap: round; }
  .travel { stroke: var(--tone); stroke-width: 30; }
  .arrow { fill: var(--tone); }
}

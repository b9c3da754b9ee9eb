/* Long names widen the results, and the pedigree gives way. */
.records { display: grid; grid-template-columns: minmax(0, 7fr) minmax(min-content, 5.4fr); align-items: start; gap: 20px; }
.records select { flex: none; width: auto; }
.records h2 { outline: none; }

.pedigree {
  --branch: 9px;
  display: grid;
  grid-template-columns: repeat(3, minmax(0, 1fr)) minmax(0, 1.35fr);
  gap: calc(2 * var(--branch));
  margin-top: 12px;

  ol { display: grid; grid-auto-rows: 1fr; margin: 0; padding: 0; list-style: none; }
  li { position: relative; display: grid; align-items: center; margin: 0; padding: 3px 0; }

  /* Each pair of parents is joined by a bracket, which has a stem to their puppy. */
  ol + ol li::before, ol:not(:last-child) li::after {
    content: "";
    position: absolute;
    width: var(--branch);
    border: 0 solid var(--brass-deep);
  }

  ol + ol li::before { right: 100%; height: 50%; border-left-width: 1px; }
  ol + ol li:nth-child(odd)::before { top: 50%; border-top-width: 1px; }
  ol + ol li:nth-child(even)::before { top: 0; border-bottom-width: 1px; }
  ol:not(:last-child) li::after { top: 50%; left: 100%; border-top-width: 1px; }

  button {
    display: grid;
    justify-content: stretch;
    justify-items: center;
    gap: 0;
    width: 100%;
    padding: 3px 5px 5px;
    border: 1px solid var(--rule);
    border-radius: var(--radius);
    text-align: center;
    white-space: normal;
    background: var(--paper);

    &:hover { border-color: var(--brass-deep); }
    &.repeated { background: #f3dfa9; }
  }

  .name { font: 700 0.98rem/1.2 var(--serif); }
  small { font-size: 0.72rem; line-height: 1.25; color: var(--faded); }
  .farm-blood { font-size: 0.72rem; line-height: 1.25; }
  ol:nth-child(3) .likeness { width: 84px; }

  ol:nth-child(4) button { grid-template-columns: 60px 1fr; justify-items: start; column-gap: 5px; text-align: start; }
  ol:nth-child(4) .likeness { grid-row: 1 / 3; }
  ol:nth-child(4) button:has(.farm-blood) .likeness { grid-row: 1 / 4; }
}

.results {
  --background: var(--cream);
  --card: var(--cream);
  --row-background: var(--cream);

  > .hint { margin-bottom: 8px; }
  td, th { height: auto; padding: 3px 6px; font-size: 0.85rem; white-space: nowrap; }
  .link { white-space: nowrap; }
  tr:has([aria-current="true"]) { --row-background: #f3dfa9; }
}

@media (max-width: 1200px) {
  .records { grid-template-columns: minmax(0, 1fr); }
}

@media (max-width: 600px) {
  .pedigree { grid-template-columns: repeat(3, minmax(0, 1fr)); }
  .pedigree ol:nth-child(4), .pedigree ol:nth-child(3) li::after { display: none; }
  .pedigree ol:nth-child(3) .likeness { width: 64px; }
}

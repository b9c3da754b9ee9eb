.rider.outcross { border-color: var(--farm); background: #2b5c8a12; }
.outcross .wording, .wording.outcross { color: var(--farm); }

dialog.farmyard {
  width: min(1060px, 100vw - 20px);
  max-width: none;
  color: var(--ink);
  background: var(--cream);

  > * { margin: 0 0 10px; }
  > header { display: flex; flex-wrap: nowrap; align-items: center; justify-content: space-between; gap: 12px; margin-bottom: 4px; }
  > header button { flex: none; }
  h2 { margin: 0; font: 700 1.6rem/1.2 var(--serif); outline: none; }
  .farm-males { display: grid; grid-template-columns: repeat(4, minmax(0, 1fr)); gap: 10px; margin: 0; }
}

/* Every likeness is as wide as the others, so that the five dogs are to one scale. */
.candidate {
  --likeness: 170px;
  display: grid;
  grid-template-rows: auto auto auto 1fr;
  gap: 6px 14px;
  padding: 8px 12px 12px;
  border: 1px solid var(--rule);
  border-radius: var(--radius);
  background: var(--paper);

  &.chosen { border-color: var(--farm); box-shadow: inset 0 0 0 2px var(--farm); }
  > * { margin: 0; }
  .likeness { width: var(--likeness); justify-self: center; }
  h3 { margin: 0; font: 700 1.2rem/1.2 var(--serif); }
  .points { margin: 2px 0 0; font-weight: 700; }

  dl { display: block; font: 0.92rem/1.3 var(--serif); }
  dl > div { display: flex; justify-content: space-between; gap: 8px; padding: 1px 0; border-bottom: 1px dotted #bfae85; }
  dt, dd { margin: 0; font: inherit; color: var(--ink); }

  .report { padding: 0; font-size: 0.85rem; }
  .report ul { grid-template-columns: repeat(auto-fill, minmax(min(250px, 100%), 1fr)); margin: 2px 0 0; }

  /* A dog whose button gets the focus is scrolled into view with it. */
  button { scroll-margin: 14rem 0 1rem; }
}

.candidate.champion { background: #e9dcba; }

@media (min-width: 901px) {
  .candidate.champion {
    grid-template: auto 1fr / var(--likeness) 220px minmax(0, 1fr);

    .likeness, .report { grid-row: 1 / 3; }
    .report { grid-column: 3; }
  }
}

@media (max-width: 900px) {
  dialog.farmyard .farm-males { grid-template-columns: repeat(auto-fill, minmax(min(max(280px, 40%), 100%), 1fr)); }

  .candidate {
    --likeness: 110px;
    grid-template: auto auto 1fr / var(--likeness) minmax(0, 1fr);

    .likeness, .summary { align-self: center; }
    dl, .report, button { grid-column: 1 / 3; }
  }
}

@media (max-width: 600px) {
  dialog.farmyard { padding: 16px 12px; }
  dialog.farmyard h2 { font-size: 1.25rem; }

  /* The ring has this report too, and here it would push the farm dogs off the screen. */
  .candidate.champion .report { display: none; }
}

/* The written standard, and the phrases that it's made from. */
.parchment {
  display: flex;
  flex-direction: column;
  gap: 10px;
  padding: 22px 26px;
  background: var(--paper);
  outline: 3px double var(--rule);
  outline-offset: -9px;
}

.preamble { margin: 0; font: italic 1.05rem var(--serif); color: var(--faded); }

.clauses {
  margin: 0;
  padding: 0;
  list-style: none;
  counter-reset: clause;
  outline: none;

  > li {
    display: grid;
    grid-template-columns: 1.9rem 1fr auto;
    align-items: center;
    min-height: 39px;
    margin: 0;
    border-bottom: 1px dotted #bfae85;
    counter-increment: clause;
  }

  > li::before { content: counter(clause, upper-roman) "."; font-family: var(--serif); color: var(--brass-deep); }
  > .blank::before { opacity: 0.4; }
  .words { font: 600 1.15rem/1.25 var(--serif); }
}

.phrase-book {
  display: grid;
  gap: 12px;

  .topic { display: grid; grid-template-columns: 6rem 1fr; gap: 4px 10px; padding-top: 12px; border-top: 1px solid var(--rule); }
  .topic > div { display: flex; flex-wrap: wrap; gap: 7px; }
  h3 { margin: 8px 0 0; font: 600 0.72rem/1.4 var(--font-sans); letter-spacing: 0.12em; text-transform: uppercase; color: var(--faded); }
}

button.phrase {
  max-width: 100%;
  height: auto;
  min-height: 34px;
  padding: 0 13px;
  border: 1px solid #c5b48a;
  border-radius: 17px;
  font: 1rem var(--serif);
  white-space: normal;
  color: var(--ink);
  background: var(--paper);

  &:hover:enabled { border-color: var(--brass-deep); }
  &[aria-pressed="true"] { border-color: var(--wall); color: var(--paper); background: #1f5443; }
  &:disabled { opacity: 0.45; }
}

@media (max-width: 600px) {
  .phrase-book .topic { grid-template-columns: 1fr; padding-top: 4px; }
}

.scorecard {
  gap: 8px;

  .clauses > li { align-items: baseline; padding: 6px 0; }
  .marks { font-variant-numeric: tabular-nums; }
  .reading { grid-column: 2 / 4; font: italic 0.95rem/1.25 var(--serif); color: var(--faded); }
  .reading b { font-style: normal; font-variant: small-caps; }
  .total { display: flex; justify-content: space-between; gap: 12px; margin: 0 0 4px; }
}

dialog.committee {
  width: min(860px, 100vw - 20px);
  max-width: none;
  padding-bottom: 0;
  /* A phrase that gets the focus is scrolled clear of the footer, at its tallest. */
  scroll-padding-bottom: 9.5rem;
  color: var(--ink);
  background: var(--cream);

  > * { margin: 0 0 10px; }
  h2 { margin-bottom: 2px; font: 700 1.6rem var(--serif); }
  .choices { display: flex; flex-wrap: wrap; align-items: center; gap: 7px; min-height: 34px; margin-top: 14px; }
  .choices h3 { margin: 0 8px 0 0; font: 700 1.15rem var(--serif); }
  .blank { border-style: dashed; font-style: italic; }
  .topic-health h3 { margin-top: 0; color: var(--sound); }
  .topic-health .phrase { border-color: var(--sound); }

  footer {
    position: sticky;
    bottom: 0;
    display: flex;
    flex-wrap: wrap;
    align-items: center;
    gap: 8px;
    margin: 0;
    padding: 12px 0 16px;
    border-top: 1px solid var(--rule);
    background: var(--cream);
  }

  footer .wording { flex: 1 1 260px; }
}

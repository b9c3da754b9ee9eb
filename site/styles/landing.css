.masthead {
  display: grid;
  grid-template-columns: minmax(0, 1fr) auto minmax(0, 1fr);
  align-items: center;
  gap: 10px 20px;
  padding: 12px 0 6px;

  .eyebrow { color: var(--brass); }
  h1 { margin: 0; font-size: 1.7rem; line-height: 1.15; color: var(--paper); overflow-wrap: anywhere; }
  .row { justify-content: end; gap: 2px; }
  .ghost { color: var(--cream); }
  .ghost:hover { background: #ffffff1c; }
}

/* The look's own ring is too dark to see against the walls. */
.masthead :focus-visible, .fittings :focus-visible { outline: 2px solid var(--paper); outline-offset: 2px; }

@media (max-width: 900px) {
  .masthead { grid-template-columns: minmax(0, 1fr) auto; }
  .masthead .floor-buttons { grid-area: 2 / 1 / 3 / 3; justify-self: center; }
}

.two-columns { display: grid; grid-template-columns: minmax(0, 1fr) 400px; align-items: start; gap: 20px; }

@media (max-width: 1000px) {
  .two-columns { grid-template-columns: minmax(0, 1fr); }
}

.landing {
  [role="tablist"] { flex-wrap: wrap; gap: 0 26px; margin: 0 0 12px; border-color: #dcb86455; box-shadow: none; }
  [role="tab"] { height: 36px; margin: 0; padding: 0 2px; font: 600 1.1rem var(--serif); color: #cfd2bd; background: none; }
  [role="tab"]:hover { color: var(--paper); }
  [role="tab"][aria-selected="true"] { border-color: var(--brass); color: var(--brass); box-shadow: inset 0 -2px var(--brass); }
  :is([role="tab"], [role="tabpanel"]):focus-visible { outline: 2px solid var(--paper); }
  [role="tabpanel"] { margin: 0; padding: 0; }
}

@media (max-width: 600px) {
  .landing [role="tablist"] { justify-content: center; column-gap: 20px; }
}

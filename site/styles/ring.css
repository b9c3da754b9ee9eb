.panel.ring {
  padding: 0;
  overflow: hidden;

  > header { flex-wrap: wrap; align-items: center; margin: 0; padding: 8px 18px; }
  hgroup { display: flex; flex-wrap: wrap; align-items: baseline; gap: 0 12px; }
  h2 { font-size: 1.55rem; outline: none; }

  .segmented { flex-wrap: wrap; max-width: 100%; background: #e2d3ab; }
  .segmented button { font-weight: 600; color: var(--ink); }
  .segmented [aria-pressed="true"] { color: var(--paper); background: #1f5443; }
}

.stage { display: block; width: 100%; aspect-ratio: 2.3; }

.arena { position: relative; }
.apparition { opacity: 0.42; filter: grayscale(1) brightness(1.35); }
.remark { font-family: var(--serif); font-style: italic; font-weight: 700; text-anchor: middle; fill: var(--trouble); stroke: #fff; stroke-width: 0.22em; stroke-linejoin: round; paint-order: stroke; }

.commentary {
  position: absolute;
  bottom: 8px;
  left: 12px;
  max-width: calc(100% - 24px);
  margin: 0;
  padding: 4px 12px;
  border-radius: var(--radius);
  font: italic 1rem/1.3 var(--serif);
  background: #fffaecdd;

  &.over { font-size: 1.08rem; font-style: normal; color: var(--paper); background: var(--wall); }
}

.lineup {
  display: flex;
  gap: 2px;
  margin: 0;
  padding: 6px 8px 4px;
  overflow-x: auto;
  list-style: none;
  background: #e9dcba;
  scrollbar-width: thin;
  scrollbar-color: var(--brass-deep) transparent;

  li { flex: none; margin: 0; }

  button {
    position: relative;
    display: block;
    width: 92px;
    padding: 0 6px 2px;
    border-radius: var(--radius);
    text-align: center;

    &:hover { background: #fff6; }
    &[aria-pressed="true"] { background: var(--paper); box-shadow: inset 0 0 0 2px var(--brass-deep); }
  }

  .name { display: block; margin: 0 -5px; overflow: hidden; font-size: 0.72rem; text-overflow: ellipsis; white-space: nowrap; }
}

.farm-blood { font-size: 0.85rem; font-weight: 600; color: var(--farm); }
.lineup .farm-blood { display: block; margin: 0 -5px; font-size: 0.66rem; line-height: 1.2; white-space: normal; }

.place {
  position: absolute;
  top: 4px;
  left: 4px;
  width: 19px;
  border-radius: 50%;
  font: 700 0.7rem/19px var(--font-sans);
  color: var(--faded);
}

.place-1, .place-2, .place-3 { color: #fff; background: var(--rosette); outline: 2px dotted var(--rosette); outline-offset: -1px; }
.place-1 { --rosette: #2a56a8; }
.place-2 { --rosette: #b3312c; }
.place-3 { --rosette: #86641c; }

@media (max-width: 600px) {
  .stage { aspect-ratio: 1.45; }
  .commentary { position: static; max-width: none; padding: 8px 14px; border-radius: 0; }
  .panel.ring > header { padding: 8px 14px; }
}

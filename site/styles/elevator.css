dialog.elevator {
  inset: 0;
  width: 100vw;
  max-width: none;
  height: 100dvh;
  max-height: none;
  margin: 0;
  padding: 0;
  border: 0;
  border-radius: 0;
  overflow: hidden;
  color: var(--cream);
  background: none;
  box-shadow: none;
  animation: none;
  transition: none;

  &::backdrop { background: none; backdrop-filter: none; }
  > * { margin: 0; }
}

/* Between them, the doors have one sunburst. */
.door {
  position: absolute;
  top: 0;
  width: 50%;
  height: 100%;
  background:
    radial-gradient(circle at var(--seam) 55%, transparent 20%, #0c211bd0 85%),
    repeating-conic-gradient(at var(--seam) 55%, #1b4436 0 7deg, #a88a42 7deg 7.3deg, #143129 7.5deg 14.5deg, #a88a42 14.6deg 15deg);

  &.left { --seam: 100%; --away: -101%; left: 0; border-right: 3px solid var(--brass-deep); }
  &.right { --seam: 0%; --away: 101%; right: 0; border-left: 3px solid var(--brass); }
}

.fittings {
  position: absolute;
  inset: 0;
  display: grid;
  place-content: center;
  justify-items: center;
  gap: 2vh;

  > * { margin: 0; }
  > button { color: var(--cream); background: var(--wall-deep); }
}

.dial {
  width: min(380px, 42vh, 80vw);

  .face { fill: var(--wall-deep); stroke: var(--brass); stroke-width: 6; }
  .tick { stroke: var(--brass); stroke-width: 1.5; }
  text { fill: var(--cream); font: 700 24px var(--serif); text-anchor: middle; }
  .needle, .hub { fill: var(--brass); }
  .needle { transition: rotate 300ms linear; }
}

.porthole {
  width: min(520px, 56vh, 88vw);
  padding: 20px 26px 0;
  border: 7px double var(--brass-deep);
  border-radius: 90px 90px 12px 12px;
  overflow: hidden;
  background: linear-gradient(var(--paper), #efe1bd 90%, #b4553f 90%) border-box;
  box-shadow: 0 0 0 5px var(--brass), 0 14px 50px #000a;
}

.passing {
  padding: 4px 22px;
  border: 1px solid var(--brass);
  font: 1.3rem var(--serif);
  background: var(--wall-deep);

  strong { font-size: 1.7rem; font-variant-numeric: tabular-nums lining-nums; color: var(--brass); }
}

.doors-closing .door { animation: slide-open 700ms ease-in-out reverse; }
.doors-opening .door { animation: slide-open 700ms ease-in-out forwards; }
.doors-closing .fittings { animation: fade-away 250ms 450ms reverse backwards; }
.doors-opening .fittings { animation: fade-away 200ms forwards; }

@keyframes slide-open { to { translate: var(--away); } }
@keyframes fade-away { to { opacity: 0; } }

@media (prefers-reduced-motion: reduce) {
  .doors-closing .door, .doors-opening .door { animation-name: fade-away; }
}

.floor-buttons {
  display: flex;
  gap: 9px;
  padding: 6px 12px;
  border: 1px solid var(--brass-deep);
  border-radius: 32px;
  background: var(--wall-deep);

  button {
    display: grid;
    place-content: center;
    width: 46px;
    height: 46px;
    padding: 0;
    border: 2px solid var(--brass);
    border-radius: 50%;
    font: 700 0.9rem var(--serif);
    color: var(--cream);
    background: var(--wall);

    &:hover:enabled { background: #2b5f4c; }
    &:disabled { border-color: #5b6648; color: #8a9682; opacity: 1; }
    &[aria-current="true"]:enabled { color: #2a1d05; background: radial-gradient(#fff4c9, #f0cb6c); box-shadow: 0 0 14px #f0cb6c99; }
  }
}

@media (max-width: 400px) {
  .floor-buttons { gap: 4px; padding: 5px 8px; }
}

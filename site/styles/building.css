/* A grand hotel of 1925: green walls, brass fittings and cream paper. */
:root {
  --wall: #143129;
  --wall-deep: #0c211b;
  --brass: #dcb864;
  --brass-deep: #86641c;
  --cream: #f6eeda;
  --paper: #fffaec;
  --ink: #2d2118;
  --faded: #6b5b49;
  --rule: #dccda8;
  --trouble: #a82f28;
  --sound: #256b45;
  --farm: #2b5c8a;
  --serif: "Iowan Old Style", "Palatino Linotype", Palatino, Georgia, "Liberation Serif", serif;
  --font-heading: var(--serif);
  --radius: 6px;
}

html, body { background: var(--wall); }

.building {
  min-height: 100dvh;
  color: var(--cream);
  background:
    repeating-linear-gradient(90deg, transparent 0 58px, #ffffff07 58px 60px, transparent 60px 64px, #ffffff07 64px 66px),
    radial-gradient(120% 700px at 50% 0, #21503f, var(--wall));

  main { max-width: 1280px; margin: 0 auto; padding: 0 24px 40px; }
}

.eyebrow {
  margin: 0;
  font: 600 0.72rem/1.4 var(--font-sans);
  letter-spacing: 0.14em;
  text-transform: uppercase;
  color: var(--faded);
}

.toast { color: var(--ink); }

.hint { margin: 0; font-size: 0.85rem; color: var(--faded); }

.panel, .parchment {
  min-width: 0;
  padding: 18px 22px;
  border-radius: var(--radius);
  color: var(--ink);
  background: var(--cream);
  box-shadow: 0 8px 24px #0005;

  > header { display: flex; align-items: baseline; justify-content: space-between; gap: 12px; margin-bottom: 10px; }
  h2 { margin: 0; font: 700 1.3rem/1.25 var(--serif); }
}

button.brass {
  height: auto;
  width: 100%;
  min-height: 46px;
  padding: 8px 18px;
  border: 1px solid var(--brass-deep);
  font-size: 1rem;
  font-weight: 700;
  white-space: normal;
  color: #2a1d05;
  background: linear-gradient(#f1d68c, var(--brass) 55%, #c69f47);
  box-shadow: inset 0 1px #fff8, 0 2px 5px #0003;

  &:hover:enabled { filter: brightness(1.07); }
  &:disabled { opacity: 0.5; }
}

@media (max-width: 600px) {
  .building main { padding: 0 12px 28px; }
  .panel, .parchment { padding: 14px 16px; }
}

.lobby { display: grid; grid-template-columns: minmax(0, 1fr) 410px; gap: 22px; }

.marquee {
  grid-column: 1 / -1;
  display: grid;
  grid-template-columns: 5fr 6fr;
  align-items: center;
  gap: 28px;
  padding-top: 26px;

  .eyebrow { color: var(--brass); }
  h1 { margin: 6px 0 12px; font-size: clamp(2.3rem, 4.6vw, 3.7rem); line-height: 1; color: var(--paper); }
  h1 + p { margin: 0; font: 1.2rem/1.45 var(--serif); color: #dfd8c0; }
}

.founders {
  margin: 0;

  svg {
    display: block;
    width: 100%;
    padding: 22px 14px 0;
    border: 2px solid var(--brass);
    border-radius: 120px 120px 6px 6px;
    background:
      linear-gradient(transparent 88%, #b4553f 88%),
      repeating-conic-gradient(from -90deg at 50% 88%, #f6eeda 0 6deg, #efe1bd 6deg 12deg);
  }

  figcaption { margin-top: 7px; font: italic 0.98rem var(--serif); text-align: center; color: #dfd8c0; }
}

.breed-name input {
  height: auto;
  padding: 2px 0;
  border: 0;
  border-bottom: 1px solid var(--brass-deep);
  border-radius: 0;
  font: 700 1.6rem var(--serif);
  background: none;
  box-shadow: none;
}

.lobby .brass { margin-top: auto; }

@media (max-width: 900px) {
  .lobby, .marquee { grid-template-columns: minmax(0, 1fr); gap: 16px; }
  .founders svg { border-radius: 60px 60px 6px 6px; }
}

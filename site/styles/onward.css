.onward {
  display: flex;
  flex-wrap: wrap;
  gap: 8px;

  button { flex: 1 1 auto; width: auto; height: 46px; padding: 0 12px; font-weight: 700; }
  button:not(.brass) { border: 1px solid var(--brass-deep); background: var(--cream); }
  button:not(.brass):hover { background: #efe1bd; }
}

.wording { margin: 0; font: italic 1.08rem/1.3 var(--serif); color: var(--trouble); }

.rider {
  display: grid;
  grid-template-columns: 1fr auto;
  align-items: end;
  gap: 0 10px;
  padding: 6px 10px;
  border-left: 3px solid var(--trouble);
  background: #a82f280f;

  .eyebrow { grid-column: 1 / 3; letter-spacing: 0.08em; }
}

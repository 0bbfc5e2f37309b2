.toolbar { display: flex; flex-wrap: wrap; align-items: center; justify-content: end; gap: 0.25rem; }
.brushes { display: flex; flex-wrap: wrap; gap: 0.3rem; margin-right: auto; }
.placing { margin: 0 auto 0 0; padding: 0.3rem 0.8rem; border-radius: 1rem; background: var(--sound); color: #1d1203; font-size: 0.85rem; }

.brush {
  display: flex;
  align-items: center;
  gap: 0.35rem;
  padding: 0.25rem 0.65rem 0.25rem 0.3rem;
  border: 1px solid #ffffff26;
  border-radius: 2rem;
  font-size: 0.85rem;
}

.brush:hover { background: #ffffff1a; }
.brush[aria-pressed="true"] { background: white; color: #10142b; }

.swatch {
  display: grid;
  place-items: center;
  width: 22px;
  height: 22px;
  border-radius: 50%;
  background: var(--mark);
  color: var(--on-mark);
}

.swatch :global(svg) { width: 13px; height: 13px; }

@media (max-width: 44rem) {
  .brushes { flex-basis: 100%; gap: 0.2rem; }
  .brush { flex: auto; gap: 0.2rem; padding-right: 0.4rem; font-size: 0.75rem; }
}

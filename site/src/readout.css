.key { display: flex; flex-wrap: wrap; gap: 0.25rem 1.1rem; margin: 0; padding: 0; color: #b9c1e0; font-size: 0.75rem; }
.key li { display: flex; align-items: center; gap: 0.4rem; margin: 0; }

.swatch { width: 1.6rem; height: 0.65rem; background: linear-gradient(90deg, #c48a5c, var(--sound)); }
.swatch.faint { background: linear-gradient(90deg, #1b2344, #4d4184); }

/* It has room for its longest text, so that the page doesn't jump as the pointer moves. */
.readout { min-height: 2lh; margin: 0; color: #d5daf2; font-size: 0.85rem; }

@media (max-width: 44rem) {
  .readout { min-height: 5lh; }
}

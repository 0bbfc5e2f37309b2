.week { display: grid; grid-template-columns: auto repeat(7, minmax(0, 1fr)) auto; align-items: center; gap: 0.3rem; }

.night {
  display: grid;
  gap: 0;
  justify-content: stretch;
  padding: 0.3rem 0.55rem 0.45rem;
  border: 1px solid transparent;
  border-radius: 0.5rem;
  background: #ffffff0d;
  font-size: 0.85rem;
  line-height: 1.25;
  text-align: start;
}

.night:hover { background: #ffffff1f; }
.night[aria-pressed="true"] { border-color: white; background: #ffffff26; }
.night small { color: #b9c1e0; font-size: 0.72rem; white-space: nowrap; }

.mix { display: flex; height: 3px; margin-top: 0.25rem; overflow: hidden; border-radius: 2px; background: #ffffff1a; }
.mix span { background: var(--mark); }
.mix [data-mark="empty"] { background: var(--mark-edge); }

@media (max-width: 44rem) {
  .week { gap: 2px; }
  .week > .icon { width: 1.4rem; min-width: 0; padding: 0; }
  .night { padding: 0.6rem 1px 0.45rem; font-size: 0.64rem; text-align: center; white-space: nowrap; }
}

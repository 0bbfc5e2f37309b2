.loose-ends { font-size: 0.85rem; }
h3 { display: flex; align-items: center; gap: 0.5rem; font: 650 0.85rem var(--font-sans); }

ul { display: grid; gap: 0.35rem; max-height: 9rem; margin: 0.3rem 0 0; padding: 3px 0; overflow-y: auto; }
li { display: grid; grid-template-columns: 5.6rem 1fr; align-items: baseline; margin: 0; }
.rooms { display: flex; flex-wrap: wrap; align-items: baseline; gap: 0.25rem; }
small { margin-left: 0.2rem; color: var(--muted-foreground); }

.stay { min-height: 0; padding: 0.1rem 0.5rem; border-radius: 1rem; background: var(--mark); color: var(--on-mark); font-weight: 650; }
.stay:hover { text-decoration: underline; }
button.small { margin-top: 0.4rem; }

form { max-width: none; gap: 1rem; border-color: var(--primary); }
.trial { margin: 0; padding: 0.6rem 0.8rem; border-radius: 0.5rem; background: var(--muted); font-size: 0.85rem; }

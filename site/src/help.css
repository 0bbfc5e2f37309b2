h2 { margin: 0; }
h3 { margin: 1.25rem 0 0; font: 650 0.95rem var(--font-sans); }
p { margin: 0.35rem 0 0; font-size: 0.9rem; }

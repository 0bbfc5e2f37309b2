@import "stet/look";

@palette { color: #4b4fc4 }

:root {
  --font-heading: "Iowan Old Style", "Palatino Linotype", Palatino, Georgia, serif;
  --sound: #ffbe45;
}

html, body { background: light-dark(#f4f1ea, #090c18); }

[data-mark="disturbed"] { --mark: #d6204b; --on-mark: white; --mark-edge: #ffd9df; }
[data-mark="quiet"] { --mark: #6fe3c8; --on-mark: #04281f; --mark-edge: #04281f; }
[data-mark="empty"] { --mark: #0c1022; --on-mark: #a3acce; --mark-edge: #69739b; }

.flag {
  display: inline-grid;
  place-items: center;
  width: 15px;
  height: 15px;
  border-radius: 50%;
  background: white;
  color: #10142b;
  box-shadow: 0 0 0 1.5px #10142b;
  font: 800 11px/1 var(--font-sans);
}

.panel {
  display: grid;
  grid-template-columns: minmax(0, 1fr);
  gap: 0.75rem;
  padding: 1rem 1.25rem 1.25rem;
  border: 1px solid light-dark(#e4dfd3, #232945);
  border-radius: 1rem;
  background: var(--background);
}

.panel > header { display: flex; align-items: start; justify-content: space-between; gap: 1rem; }
.panel > header > button { flex: none; }
.panel hgroup p { font-size: 0.85rem; }
h2 { font: 700 1.25rem/1.25 var(--font-heading); overflow-wrap: anywhere; }

.fields { display: grid; grid-auto-flow: column; grid-auto-columns: minmax(0, 1fr); align-items: start; gap: 0.6rem; }

@media (max-width: 44rem) {
  .panel { padding-inline: 0.75rem; }
}

.page { max-width: 100rem; margin-inline: auto; padding: 0 1.25rem 2rem; }

.masthead { display: flex; flex-wrap: wrap; align-items: center; gap: 0.5rem 1rem; padding-block: 0.7rem; }
h1 { margin: 0; display: flex; align-items: center; gap: 0.5rem; font-size: 1.35rem; }
.actions { display: flex; align-items: center; gap: 0.25rem; margin-left: auto; }

/* This stays in view however far the page is scrolled. */
.unsaved { position: sticky; top: 0.5rem; z-index: 5; margin-bottom: 1rem; }

main { display: grid; grid-template-columns: minmax(0, 1fr) clamp(26rem, 35vw, 30rem); grid-template-rows: auto 1fr; gap: 1rem; align-items: start; }
.findings { display: grid; grid-template-columns: minmax(0, 1fr); grid-row: span 2; gap: 1rem; outline: none; }

.stage {
  display: grid;
  grid-template-columns: minmax(0, 1fr);
  gap: 0.6rem;
  padding: 1rem 1.25rem;
  border-radius: 1rem;
  background: radial-gradient(120% 70% at 80% 0%, #262c60, #0e1229 70%);
}

.stage > header { display: flex; flex-wrap: wrap; align-items: baseline; justify-content: space-between; gap: 0 1rem; }
.stage > header p { margin: 0; color: var(--sound); font-size: 0.85rem; }
.stage h2 small { margin-left: 0.25rem; color: var(--muted-foreground); font: 0.85rem var(--font-sans); }

@media (max-width: 72rem) {
  main { grid-template-columns: minmax(0, 1fr); }
}

@media (max-width: 44rem) {
  .page { padding-inline: 0.5rem; }
  .stage { padding-inline: 0.6rem; }
}

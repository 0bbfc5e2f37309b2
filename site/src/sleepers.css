ol { display: grid; grid-template-columns: repeat(auto-fill, minmax(min(5.5rem, 22%), 1fr)); gap: 0.5rem; margin: 0; padding: 0; }

li {
  display: grid;
  justify-items: center;
  margin: 0;
  padding: 0.4rem 0.1rem 0.5rem;
  border: 1px dashed var(--muted-foreground);
  border-radius: 2rem 2rem 0.5rem 0.5rem;
  font-size: 0.72rem;
  line-height: 1.3;
  text-align: center;
}

/* This is the hole for the key ring. */
li::before { content: ""; width: 8px; height: 8px; border: 1px solid; border-radius: 50%; background: var(--background); }
li.confirmed { border: 1px solid light-dark(#7fcdb9, #1f6b59); background: light-dark(#dcf7ef, #0c2e27); color: light-dark(#08483a, #a9efdd); }
strong { font: 700 1.45rem var(--font-heading); }
button { justify-self: start; font-size: 0.85rem; }

.source { display: flex; align-items: center; gap: 0.6rem; width: 100%; text-align: start; line-height: 1.3; }

/* The look pulls a button's icon into its padding, and this button has none. */
.source > :global(svg) { margin-inline: 0; }

.source strong { display: block; max-width: 11rem; white-space: pre-wrap; overflow-wrap: break-word; }
.source:hover strong { text-decoration: underline; }
.pencil { margin-left: auto; color: var(--muted-foreground); font-size: 0.75rem; }
.source small { display: block; color: var(--muted-foreground); }
.source em { display: block; color: var(--muted-foreground); font-size: 0.75rem; }

.schedule :global(:is(th, td):not(:first-child)) { padding-inline: 0.4rem; text-align: center; }
.schedule :global(td.shown-night) { background: color-mix(in srgb, var(--primary) 10%, transparent); }

@media (max-width: 44rem) {
  .source > :global(svg), .pencil { display: none; }
  .source { justify-content: start; font-size: 0.78rem; }
  .source :is(small, em) { font-size: 0.68rem; }
  .source strong { text-decoration: underline; }
  .schedule :global(:is(th, td):not(:first-child)) { padding-inline: 2px; font-size: 0.65rem; }
  .schedule :global(th), .schedule :global(th *) { white-space: normal; }
}

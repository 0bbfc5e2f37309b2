.source { display: flex; align-items: center; gap: 0.6rem; text-align: start; line-height: 1.3; }
.source strong { display: block; max-width: 11rem; overflow: hidden; text-overflow: ellipsis; }
.source small { display: block; color: var(--muted-foreground); }

.schedule :global(:is(th, td):not(:first-child)) { padding-inline: 0.4rem; text-align: center; }
.schedule :global(td.shown-night) { background: color-mix(in srgb, var(--primary) 10%, transparent); }

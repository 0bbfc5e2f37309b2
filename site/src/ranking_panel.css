.suspects > header { align-items: center; flex-wrap: wrap; }
.suspects :global(:is(th, td)) { height: auto; padding: 0.35rem 0.4rem; }
.suspects :global(th), .suspects :global(th button) { font-size: 0.72rem; line-height: 1.15; white-space: normal; }

.row-link { min-height: 0; text-align: start; white-space: pre-wrap; overflow-wrap: anywhere; }
.fitted { display: block; color: var(--muted-foreground); white-space: pre-wrap; overflow-wrap: anywhere; }

.fit {
  display: inline-block;
  width: 3rem;
  padding-bottom: 3px;
  background: linear-gradient(90deg, #e89a0c var(--fit), var(--border) 0) bottom / 100% 3px no-repeat;
  font-weight: 650;
}

h2 { margin: 0; }
.suspects :global(td.wrap) { min-width: 5.5rem; }
.treat-all { justify-self: start; }
.paging { margin-top: 0.75rem; }

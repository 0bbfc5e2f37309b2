.scroller { overflow-x: auto; padding: 0.75rem 1.5rem 1rem 0; }

/* A tall hotel scrolls by itself, so that the brushes and the verdict stay in view. */
@media screen and (min-width: 44rem) {
  .scroller { max-height: max(42rem, 100dvh - 18rem); }
}

/* The buttons follow a tall hotel down a phone's screen, and the rooms between them can be painted. */
.more { position: sticky; top: 0.5rem; z-index: 3; display: flex; pointer-events: none; outline: none; }
.more button { background: #2c3766; pointer-events: auto; }
.more .right { margin-left: auto; }

@media (max-width: 44rem) {
  .scroller { padding-right: 4px; }
}

.history { margin: 1rem 0 0; padding: 0; list-style: none }

li {
  position: relative;
  display: grid;
  grid-template-columns: 1.75rem 1fr auto;
  gap: 0 0.85rem;
  margin: 0;
  padding-bottom: 0.85rem;
  line-height: 1.75rem;
}

/* The tape that joins each move to the one before. */
li:not(:last-child)::before {
  content: "";
  position: absolute;
  inset: 1.75rem auto 0 0.875rem;
  border-left: 1px solid var(--border);
}

.mark { display: grid; place-items: center; height: 1.75rem; border-radius: 50%; background: var(--muted); color: var(--muted-foreground); font-size: 0.85rem }
.event { margin: 0 }

/* Spaces are kept, since a correction may have changed nothing else. */
.change { margin: 0; color: var(--muted-foreground); font-size: 0.875rem; line-height: 1.5; overflow-wrap: anywhere }
.change :is(del, ins) { background: none; color: var(--foreground); text-decoration: none; white-space: pre-wrap; unicode-bidi: isolate }

@media (width < 48rem) {
  li { grid-template-columns: 1.75rem 1fr; line-height: 1.5 }
  small { grid-column: 2 }
}

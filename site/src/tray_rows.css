.tray-row {
  display: grid;
  grid-template-columns: 3.25rem minmax(0, 1fr) 12rem auto;
  align-items: center;
  gap: 0.5rem 1.25rem;
  padding-block: 0.85rem;
}

.in-transit { grid-template-columns: minmax(0, 1fr) 12rem auto }
p { margin: 0 }
.facts, .note { font-size: 0.85rem }
.note { margin-top: 0.35rem }

.count { display: grid; text-align: center; line-height: 1.1 }
.count strong { font-family: var(--font-heading); font-size: 1.75rem; font-variant-numeric: lining-nums }
.count small, .visits small { color: var(--muted-foreground) }

.bar { display: flex; gap: 2px; height: 0.6rem; margin-bottom: 0.3rem; border-radius: 2px; background: var(--muted) }
.bar > span { min-width: 3px; border-radius: 2px; background: var(--earlier-visit) }
.bar > .current { background: var(--this-visit) }
.over-limit { --this-visit: light-dark(#b3362b, #f08a7e); --earlier-visit: light-dark(#e0a59e, #8c4a43) }

@media (width < 60rem) {
  .tray-row { grid-template-columns: 2.75rem minmax(0, 1fr) auto; column-gap: 0.85rem }
  .about { grid-column: 2 / -1 }
  .visits { grid-column: 1 / 3 }

  /* The buttons go on a line of their own if there's no room for them beside the words. */
  .in-transit { display: flex; flex-wrap: wrap; justify-content: end }
  .in-transit .about { flex: 1 1 100% }
  .in-transit .visits { flex: 1 1 7rem }
}

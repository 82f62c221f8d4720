ul { margin: 0; padding: 0; list-style: none }

.lane, .way {
  display: grid;
  grid-template-columns: 14rem 1fr 7.5rem;
  align-items: center;
  gap: 0.25rem 1.25rem;
  min-height: 3.25rem;
  max-width: none;
  margin: 0;
}

.track { position: relative; height: 1.25rem; margin-inline-end: 3px }

.track::before {
  content: "";
  position: absolute;
  inset: 50% 0 auto;
  border-top: 1px solid var(--border);
}

/* A stay of 0 days still gets a tick. */
.stay { position: absolute; inset-block: 0; min-width: 3px; border-radius: 3px; background: var(--earlier-visit) }
.stay.current { background: var(--this-visit) }
.transit .stay { background: var(--in-transit) }

/* These are parts of the transit lane, and mustn't look like more to add up. */
.way { min-height: 2.75rem; color: var(--muted-foreground); font-size: 0.875rem }
.way > :first-child { padding-inline-start: 1rem }
.way .track { height: 0.6rem }
.way strong { font-weight: 400 }

.total { text-align: end; font-variant-numeric: tabular-nums }
.age { margin-top: 0.25rem; border-top: 1px solid var(--foreground); border-bottom: 3px double var(--foreground) }
.axis { display: flex; justify-content: space-between; color: var(--muted-foreground); font-size: 0.8rem }

@media (width < 48rem) {
  .lane, .way { grid-template-columns: 1fr auto; padding-block: 0.5rem }
  .track, .axis { grid-area: 2 / 1 / auto / -1 }
}

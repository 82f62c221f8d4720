@import "stet/look";

/* The blue of office ink, on the warm gray of paper. */
@palette { color: #27497c; gray: warm }

:root {
  --radius: 6px;
  --font-heading: "Iowan Old Style", Charter, Georgia, "Noto Serif", serif;
  --this-visit: light-dark(#27497c, #8fb2ea);
  --earlier-visit: light-dark(#93aacc, #4a6694);
  --in-transit: light-dark(#c9a45c, #a3823f);
}

h1, hgroup, .facts, .two-lines { overflow-wrap: anywhere }

/* A name with a smaller line under it. */
.two-lines { display: grid; min-width: 0; text-align: start; line-height: 1.3 }
.two-lines small { color: var(--muted-foreground); font-weight: 400 }

.file-number { font-variant-numeric: tabular-nums; font-weight: 600; letter-spacing: 0.02em }

/* Short facts, with dots between them. Each dot hangs in the gap before its fact, so one that would
   begin a line is outside the box, and is clipped. */
.facts { --dot-gap: 1.3em; display: flex; flex-wrap: wrap; gap: 0 var(--dot-gap); max-width: none; overflow-x: clip; color: var(--muted-foreground) }
.facts > * { position: relative }
.facts > :not(:first-child)::before {
  content: "·";
  position: absolute;
  inset-inline-end: 100%;
  width: var(--dot-gap);
  color: var(--muted-foreground);
  text-align: center;
}

.subject { color: var(--foreground); font-weight: 600; text-decoration: none; overflow-wrap: anywhere }
.subject:hover { color: var(--primary-text); text-decoration: underline }

/* A sender's note looks like a slip that's pinned to the file. */
.note {
  width: fit-content;
  margin: 0;
  padding: 0.2rem 0.6rem;
  border-radius: 3px;
  background: light-dark(#f8f0d2, #35301c);
  line-height: 1.5;
  white-space: pre-line;
  overflow-wrap: anywhere;
}

.steps { flex-wrap: nowrap; justify-content: end }
.tray-row > .steps { flex: none }
.incoming { border-inline-start: 4px solid var(--in-transit) }

/* A row's tick box can be pressed anywhere down its edge. */
.tray-row:has(.tick) { position: relative; padding-inline-start: 2.25rem }
.tick { position: absolute; inset-block: 0; inset-inline-start: 0; width: 2.25rem; display: flex; align-items: center }
.ticking .steps { visibility: hidden }

/* This stays in view down a long list. On a phone that's just under the top one of two bars. */
.tick-bar { position: sticky; top: calc(var(--look-bars) / 2 - 4px); z-index: 1; min-height: 3.25rem; background: var(--background) }
.incoming .tick-bar { background: var(--card) }
.tick-bar + .list { margin-top: 0 }

.trays { --gap: 2.5rem }

/* With no tabs, a tray's sections look as they would if they were directly in <main>. */
.trays.alone { --gap: clamp(2rem, 5vw, 2.5rem); padding-top: 0.75rem }
.trays.alone > section:not(.card) { padding-top: 0.75rem; border-top: 2px solid var(--foreground) }

.offer { flex-wrap: wrap }

.whereabouts { display: flex; flex-wrap: wrap; align-items: center; gap: 1rem; border-inline-start: 4px solid var(--this-visit) }
.whereabouts > svg { font-size: 1.5rem; color: var(--primary-text) }
.whereabouts > p { flex: 1 1 12rem; max-width: none; margin: 0 }
.whereabouts strong { font-size: 1.15rem }

.finder { flex: 0 1 22rem }
.finder .two-lines { max-width: 20rem; padding-block: 0.35rem; white-space: normal }
.finder input, .person-field input { width: 100% }
.person-field > label { margin-bottom: 0.35rem }
.short-form { max-width: 38rem }
.user-menu { height: auto; max-width: 100%; padding: 0.35rem; white-space: normal }

.sign-in { width: 100%; max-width: 24rem; margin-inline: auto }
.signed-out { visibility: hidden }
.sign-in-again { width: 26rem; border: 0; background: none; box-shadow: none }
.sign-in-again[open] { display: grid; gap: 1rem }
.sign-in-again > .row { order: -1 }
.sign-in-again::backdrop { background: var(--background) }

@media print {
  .not-printed, .steps, .tick { display: none }
  main { print-color-adjust: exact }
}

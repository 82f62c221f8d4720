@import "stet/look";

/* The blue of office ink, on the warm gray of paper. */
@palette { color: #27497c; gray: warm }

:root {
  --radius: 6px;
  --font-heading: "Iowan Old Style", Charter, Georgia, "Noto Serif", serif;
}

/* A name with a smaller line under it. */
.two-lines { display: grid; min-width: 0; text-align: start; line-height: 1.3 }
.two-lines small { color: var(--muted-foreground); font-weight: 400 }

.short-form { max-width: 38rem }
.user-menu { height: auto; max-width: 100%; padding: 0.35rem; white-space: normal }

.sign-in { width: 100%; max-width: 24rem; margin-inline: auto }
.signed-out { visibility: hidden }
.sign-in-again { width: 26rem; border: 0; background: none; box-shadow: none }
.sign-in-again[open] { display: grid; gap: 1rem }
.sign-in-again > .row { order: -1 }
.sign-in-again::backdrop { background: var(--background) }

dt a { color: inherit }
.wait { flex-wrap: nowrap }
.wait strong { white-space: nowrap }

.load { display: inline-flex; align-items: center; gap: 0.5rem }
.track { width: 12rem }
.track > span { display: block; height: 0.6rem; border-radius: 2px; background: var(--this-visit) }
.figure { min-width: 3ch }

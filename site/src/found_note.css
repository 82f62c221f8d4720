/* It wraps and is never cut off, so the word that matched stays in view. */
.found-note { display: grid; margin-top: 0.25rem; font-size: 0.85rem; font-weight: 400; line-height: 1.35; white-space: normal }

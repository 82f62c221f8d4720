.welcome {
  display: grid;
  grid-template-columns: repeat(auto-fit, minmax(min(20rem, 100%), 1fr));
  place-content: center;
  align-items: center;
  gap: 2.5rem 4rem;
  max-width: 58rem;
  min-height: 100dvh;
  margin-inline: auto;
  padding: 1.5rem;
}

.emblem { font-size: 3rem; color: var(--primary-text) }
h1 { font-size: 2.5rem }
.muted { font-size: 1.1rem }

.sum { display: flex; align-items: center; gap: 3px }
.sum span { border-radius: 3px; background: var(--earlier-visit); text-align: center; line-height: 1.75rem }
.sum .current { background: var(--this-visit); color: var(--background) }
.sum strong { margin-inline-start: 0.6rem }

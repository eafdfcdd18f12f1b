.homes { display: grid; grid-template-columns: repeat(auto-fill, minmax(min(14rem, 100%), 1fr)); gap: 0.75rem }

.home { background: var(--card); border: 1px solid var(--border); border-radius: 12px; overflow: hidden }
.home :global(.facade) { display: block; width: 100%; aspect-ratio: 200 / 90 }

h3 { padding: 0.6rem 0.75rem 0; font-size: 1.1rem }
p { padding: 0 0.75rem; font-size: 0.8rem }

.facts { display: grid; grid-template-columns: auto auto; gap: 0.1rem; padding: 0.4rem 0.45rem 0.6rem; font-size: 0.8rem }
.facts li { display: flex; align-items: center; gap: 0.35rem; padding: 0.12rem 0.3rem; border-radius: 6px }
.facts :global(svg) { flex: none; opacity: 0.65 }
.fact-rent { font-weight: 700 }
.short { background: var(--offer-soft); color: var(--offer); font-weight: 700 }
.past { grid-column: 1 / -1; background: var(--offer); color: var(--card) }

section, ol { display: grid; gap: 0.55rem }
section { container-type: inline-size }
header { display: flex; flex-wrap: wrap; align-items: baseline; gap: 0 0.75rem }

.bargain {
  display: grid;
  grid-template-columns: auto minmax(0, 1fr) auto;
  align-items: center;
  gap: 0.7rem 0.9rem;
  padding: 0.75rem;
  background: var(--card);
  border: 1px solid var(--border);
  border-radius: 14px;
}
.shown { border-color: var(--offer); box-shadow: 0 3px 14px color-mix(in srgb, var(--offer) 16%, transparent) }

.enough :global(.gain) { background: var(--offer); color: var(--card) }

h3 { font-size: 1.15rem; line-height: 1.25 }

.changes { display: flex; flex-wrap: wrap; gap: 0 0.9rem; margin-top: 0.25rem; color: var(--muted-foreground); font-size: 0.8rem }
.changes li { display: flex; align-items: center; gap: 0.3rem }
.changes b { color: var(--offer) }

.buttons { display: flex; gap: 0.35rem }
.peek { gap: 0.3rem; padding-inline: 0.4rem }
.faces { display: flex; padding-inline-end: 0.85rem }
.faces span { width: 1.9rem; height: 1.9rem; margin-inline-end: -0.8rem; border: 2px solid var(--card); border-radius: 50%; overflow: hidden }
.faces :global(.facade) { display: block; width: 100%; height: 100% }

.added { grid-column: 1 / -1 }

@container (width < 33rem) {
  .bargain { grid-template-columns: auto minmax(0, 1fr) }
  .buttons { grid-column: 1 / -1; justify-content: space-between }
}

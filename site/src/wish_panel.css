.wishes {
  display: grid;
  grid-template-columns: repeat(auto-fit, minmax(min(17rem, 100%), 1fr));
  background: var(--card);
  border: 1px solid var(--border);
  border-radius: 16px;
  overflow: hidden;
}

header { grid-column: 1 / -1; padding: 0.9rem 1rem 0.7rem }
header p { font-size: 0.85rem }

.wish { display: grid; align-content: start; gap: 0.2rem; padding: 0.6rem 1rem 0.4rem; border-top: 1px solid var(--border) }
.wish.locked { background: color-mix(in srgb, var(--have) 7%, transparent) }

.top { display: flex; align-items: center; gap: 0.5rem }
.name { flex: 1; display: grid; font-weight: 600; line-height: 1.15 }
small { color: var(--muted-foreground); font-size: 0.75rem; font-weight: 400 }
.previewed, .passed { color: var(--offer); font-weight: 700; white-space: nowrap }

.lock { color: var(--muted-foreground) }
.lock[aria-pressed="true"] { background: var(--primary); color: var(--primary-foreground) }

/* A limit's mark is where the middle of the thumb would be, and shows above and below it. */
.track { --thumb: 16px; position: relative; display: grid }
.track :global(input) { position: relative }
.mark {
  position: absolute;
  top: calc(50% - 12px);
  left: calc(var(--thumb) / 2 + var(--at) * (100% - var(--thumb)) - 1.5px);
  width: 3px;
  height: 24px;
  border-radius: 2px;
  background: var(--foreground);
}

select { margin-bottom: 0.3rem; min-height: 2rem; padding-block: 0; font-size: 0.85rem }

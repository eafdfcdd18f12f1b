ol { padding: 0.35rem 0.6rem 0.35rem 0.9rem; border-radius: 14px; background: color-mix(in srgb, var(--have) 13%, var(--card)) }
li { display: flex; align-items: center; gap: 0.6rem; min-height: 2.3rem }
li > :global(svg) { flex: none; color: var(--have) }
p { flex: 1 }
b { color: var(--have) }

.summary { display: grid; gap: 0.6rem; padding: 0.75rem; background: var(--card); border: 1px solid var(--border); border-radius: 14px }
ul { display: grid; grid-template-columns: repeat(3, auto); gap: 0.3rem 0.5rem; font-size: 0.85rem }
li { display: flex; align-items: center; gap: 0.3rem }
.locked { color: var(--have); font-weight: 700 }
.passed { display: block; color: var(--offer) }
small { display: block; color: var(--muted-foreground); font-size: 0.75rem; font-weight: 400 }

.drawer { width: min(23rem, 94vw); padding: 0.6rem }
.drawer > :global(*) { flex: none }
.done { position: sticky; bottom: 0; width: 100% }

@media (width >= 72rem) { .summary { display: none } }

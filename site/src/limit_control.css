.limit { display: grid }
.set { margin: 0 -0.5rem 0.15rem; padding: 0.3rem 0.5rem 0.15rem; border-radius: 10px; background: var(--paper) }

.top { display: flex; align-items: center; gap: 0.5rem }
.name { flex: 1; font-size: 0.85rem; font-weight: 600 }

button { gap: 0.2rem; min-height: 0; height: 1.5rem; padding: 0 0.3rem; color: var(--muted-foreground); font-size: 0.75rem }
.limit:not(.set) button { margin: -0.2rem -0.3rem -0.15rem }
.set button { width: 2rem; height: 2rem; font-size: 0.9rem }

/* The line always has its room, or it would move a control from under the press that caused it. */
.stopped { min-height: 1lh; color: var(--offer); font-size: 0.75rem; font-weight: 600 }

@media (pointer: coarse) { button { height: 2rem } }

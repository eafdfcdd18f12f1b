div { display: flex; align-items: center; gap: 0.35rem; margin-inline-start: auto; padding: 3px; overflow-x: auto; white-space: nowrap }
span { margin-inline-end: 0.25rem; font-size: 0.85rem }
button { flex: none; padding-inline: 0.7rem; border: 1px solid var(--faint); border-radius: 1rem }
button[aria-pressed="true"] { background: var(--card); border-color: var(--have); color: var(--have) }

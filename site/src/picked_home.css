#picked { display: grid; gap: 0.5rem; scroll-margin-block: 0.75rem }

/* A small picture leaves room for the map, the card and its bargain in one window. */
#picked :global(.facade) { float: inline-end; width: 7.5rem; border-end-start-radius: 12px }
#picked :global(.facts) { clear: both }

.prospect { padding: 0.6rem 0.75rem; background: var(--card); border: 1px solid var(--border); border-radius: 12px }
.matches { color: var(--have); font-weight: 600 }

.offer { display: grid; grid-template-columns: auto minmax(0, 1fr); align-items: center; gap: 0.35rem 0.75rem }
.offer > :global(.gain) { grid-row: span 2 }
h4 { margin: 0; font: 700 1.05rem / 1.25 var(--font-heading) }

section {
  --land: light-dark(#f0e9da, #24221e);
  --water: light-dark(#b9d8de, #1b343b);
  display: grid;
  gap: 0.75rem;
}
section > p { font-size: 0.85rem; text-align: center; text-wrap: balance }

.frame { background: var(--card); border: 1px solid var(--border); border-radius: 16px; overflow: hidden }

/* Homes reach every corner of the map, so its buttons go below it, beside the legend. */
.frame { display: flex; flex-wrap: wrap; justify-content: center; align-items: center }
.frame :global(.zoomable) { display: contents }
.frame :global(.zoomable-frame) { width: 100%; height: auto }
.frame :global(.zoomable-buttons) { position: static; order: 1; margin: 0.4rem }

svg { display: block; width: 100%; background: var(--land); cursor: pointer }

/* A press on a pin that then goes, as a preview's does, would otherwise end with no click. */
svg * { pointer-events: none }

.streets { stroke: light-dark(#faf6ee, #2d2a25); stroke-width: 3 }
.park { fill: light-dark(#cddfb8, #263522) }
.river { fill: none; stroke: var(--water); stroke-width: 18; stroke-linecap: square }
.sea { fill: var(--water) }
.others { stroke: light-dark(#c6bba6, #524d44); stroke-width: 6; stroke-linecap: round }

text {
  fill: var(--muted-foreground);
  stroke: var(--land);
  stroke-width: 5;
  stroke-linejoin: round;
  paint-order: stroke;
  font: italic 19px var(--font-heading);
  text-anchor: middle;
}

.match, .ring { color: var(--have) }
.offered, .previewed { color: var(--offer) }
.work, .halo { color: var(--foreground) }

circle.ring { fill: currentColor; fill-opacity: 0.07; stroke: currentColor; stroke-width: 2 }
circle.previewed { fill: none; stroke-width: 3; stroke-dasharray: 8 7 }
.pin, path.work { fill: currentColor; stroke: var(--card) }
path.work { stroke-width: 2.5 }
.halo { fill: none; stroke: currentColor; stroke-width: 3 }

@media (prefers-reduced-motion: no-preference) {
  .pin.offered { transform-box: fill-box; transform-origin: center; animation: appear 0.2s ease-out }
}
@keyframes appear { from { scale: 0.3 } }

.legend { flex: 1; display: grid; grid-template-columns: auto auto; justify-content: center; gap: 0 0.5rem; padding: 0.3rem 0 0.3rem 0.3rem; font-size: 0.78rem; white-space: nowrap }
.legend li { display: flex; align-items: center; gap: 0.35rem }
.key { width: 0.7rem; height: 0.7rem; border-radius: 50%; background: currentColor }
.key.work { border-radius: 0; rotate: 45deg; scale: 0.8 }
.key.ring { background: none; border: 1.5px solid }

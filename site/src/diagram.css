figure {
  --grid: color-mix(in srgb, var(--rule) 35%, transparent);
  display: flex;
  flex: 1;
  flex-direction: column;
  justify-content: center;
  min-height: 0;
  margin: 0;
  padding: 0.2rem 8.8px 0.3rem;
  border-bottom: 2px solid var(--ink);
  background:
    linear-gradient(var(--grid) 1px, transparent 0) 0 0 / 12px 12px,
    linear-gradient(90deg, var(--grid) 1px, transparent 0) 0 0 / 12px 12px,
    var(--plate);
}

.circuit {
  --unit: min(100cqw / var(--board-width), 100cqh / var(--board-height));
  flex: none;
  width: calc(var(--width) * var(--unit));
  max-width: none;
  height: calc(var(--height) * var(--unit));
  margin: auto;
}

/* This leaves a gap in any wire that passes beneath, so a crossing doesn't look like a joint. */
.clearance { fill: none; stroke: var(--plate); stroke-width: 5 }

.wire {
  fill: none;
  stroke: var(--tone);
  stroke-width: 1.1;
  stroke-linejoin: round;
}

.solder { fill: var(--tone) }
.is-real .wire { stroke-width: 2.2 }
.is-borrowed .wire, .is-struck .wire { stroke-width: 1.5; stroke-dasharray: 3 2 }

.part { color: var(--ink) }
.part.is-down { --tone: var(--ink) }
.part.is-borrowed { --wash: var(--bad); color: var(--plate) }

rect {
  fill: var(--wash);
  stroke: var(--tone);
  stroke-width: 1.4;
  transition: fill 250ms, stroke 250ms;
}

.at-risk rect {
  stroke: var(--bad);
  stroke-width: 2.4;
  stroke-dasharray: 5 3;
}

text { fill: currentColor }
.name { font-size: 11px; letter-spacing: 0.02em; text-anchor: middle }
.part-number { font: 700 9px var(--font-heading) }

.symbol {
  fill: none;
  stroke: currentColor;
  stroke-width: 1.1;
  stroke-linecap: round;
  stroke-linejoin: round;
}

.lamp { fill: none; stroke: currentColor; stroke-width: 0.8; opacity: 0.4 }
.running .lamp { fill: #ffcf1f; stroke: #1e1b16; opacity: 1 }

.strike {
  stroke: var(--bad);
  stroke-width: 1.8;
  stroke-dasharray: 1;
}

.is-borrowed .strike { stroke: var(--plate); stroke-width: 1 }

figcaption {
  display: flex;
  flex-wrap: wrap;
  justify-content: space-between;
  padding-inline: 0.25rem;
  color: var(--ink);
  font-size: clamp(0.6 * var(--snug-rem), 2.9vw, 0.72rem);
}

figcaption span { display: flex; align-items: center; gap: 0.3em; font-weight: 400 }
figcaption svg { width: 1.1em; height: 1.1em }

i {
  width: 1.15em;
  height: 0.85em;
  border: 1px solid var(--tone);
  background: var(--wash);
}

.is-borrowed i { background: var(--bad) }
.is-struck i { background: linear-gradient(to bottom right, var(--wash) 42%, var(--bad) 0 58%, var(--wash) 0) }

@media (prefers-reduced-motion: no-preference) {
  .strike { animation: strike 250ms ease-out backwards }
}

@keyframes strike {
  from { stroke-dashoffset: 1 }
}

@container sideways (width > 0) {
  figure { border-bottom: 0 }
}

@container desktop (width > 0) {
  figure { gap: 1.5rem; padding: 1rem 20px }
  figcaption { justify-content: center; gap: 0 1.5rem; font-size: 0.9rem }
}

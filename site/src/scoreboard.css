header {
  padding: 0.35rem 0.75rem 0.55rem;
  border-bottom: 2px solid var(--ink);
  background: var(--cover);
}

h1 {
  margin: 0 0 0.25rem;
  font-size: 0.85rem;
  letter-spacing: 0.14em;
}

dl {
  display: grid;
  grid-template-columns: 1fr 1fr;
  gap: 0.5rem;
  margin: 0;
}

.score {
  --lit: var(--ink);
  display: block;
  padding: 0.3rem min(0.55rem, 6%) 0.2rem;
  border: 2px solid var(--ink);
  border-radius: var(--radius);
  background: var(--plate);
}

/* The real score is the one that matters, so it's printed in reverse. */
.score:last-child {
  --lit: light-dark(#63dc9a, #176b3c);
  background: var(--ink);
  color: var(--plate);
}

dt {
  color: inherit;
  font-size: clamp(0.62rem, 3.1vw, 0.75rem);
  line-height: 1.1;
}

dd {
  display: flex;
  align-items: baseline;
  gap: 0.25rem;
  margin: 0;
  overflow: hidden;
  font-family: var(--font-heading);
}

b {
  min-width: 2ch;
  font-size: 2.5rem;
  font-weight: 700;
  line-height: 1;
  text-align: end;
}

small {
  color: inherit;
  font-size: 0.9rem;
  white-space: nowrap;
}

.gauge {
  display: grid;
  flex: 1;
  grid-template-columns: repeat(var(--columns), 1fr);
  gap: 2px min(2px, 8%);
  align-self: center;
  margin-inline-start: 0.25rem;
}

i {
  height: 0.7rem;
  background: color-mix(in srgb, currentColor 16%, transparent);
  transition: background 250ms;
}

i.lit { background: var(--lit) }

@media (prefers-reduced-motion: no-preference) {
  b { animation: roll 200ms ease-out }
}

@keyframes roll {
  from { translate: 0 45%; opacity: 0 }
}

@container desktop (width > 0) {
  header { padding: 1.1rem 1.5rem 1.4rem }
  h1 { margin-bottom: 0.7rem; font-size: 1.6rem }
  dl { gap: 1rem }
  .score { padding: 0.7rem 1rem 0.4rem }
  dt { font-size: 1rem }
  b { font-size: 4rem }
  i { height: 1.2rem }
}

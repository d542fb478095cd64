/* A corrected line may change its height, and the browser would scroll to make up for that. */
.prose { overflow-anchor: none }
.prose :global(.readiness) { margin-bottom: 0.4rem }

li { margin: 0; border-bottom: 1px dotted var(--faded); font-size: 0.9rem }

/* It looks like a line of print, and is as tall as a thumb needs. */
.line {
  display: flex;
  gap: 0.6rem;
  width: 100%;
  height: auto;
  min-height: 2.75rem;
  padding: 0.2rem 0;
  border: 0;
  border-radius: 0;
  background: none;
  box-shadow: none;
  color: inherit;
  font: inherit;
  text-align: start;
  white-space: normal;
}

.restored :global(svg) { color: var(--good) }
.borrowed { color: var(--bad); font-weight: 600 }
.event { flex: 1 }
time { flex: none; color: var(--faded); font-size: 0.8rem; font-weight: 400; font-variant-numeric: tabular-nums }

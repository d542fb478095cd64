.prose :global(.readiness) { margin-bottom: 0.4rem }

li {
  display: flex;
  align-items: center;
  gap: 0.6rem;
  margin: 0;
  padding: 0.45rem 0;
  border-bottom: 1px dotted var(--faded);
  font-size: 0.9rem;
}

.restored :global(svg) { color: var(--good) }
.borrowed { color: var(--bad); font-weight: 600 }
.event { flex: 1 }
time { color: var(--faded); font-size: 0.8rem; font-weight: 400; font-variant-numeric: tabular-nums }

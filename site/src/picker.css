.picker {
  display: grid;
  gap: 0;
  padding: 0.9rem 0.75rem 0.5rem;
  border-top: 4px solid var(--bad);
}

h2 {
  margin: 0;
  font-size: 1.1rem;
  letter-spacing: 0;
  overflow-wrap: anywhere;
}

.stakes {
  margin: 0 0 0.7rem;
  color: var(--bad);
  font-size: 0.85rem;
}

.choices {
  display: grid;
  grid-template-columns: repeat(2, minmax(0, 1fr));
  gap: 0.7rem 0.6rem;
  margin: 0;
}

.push {
  flex-direction: column;
  gap: 0.1rem;
  min-height: 5.5rem;
  padding: 0.3rem;
  line-height: 1.15;
  white-space: normal;
}

.push :global(svg) { width: 1.6rem; height: 1.6rem }
.push b { font-size: 1.15rem }
.push small { color: inherit; font-size: 0.75rem; font-weight: 400 }

.latched {
  border-color: var(--bad);
  background: var(--bad);
  color: var(--plate);
}

.ghost {
  width: 100%;
  min-height: 3rem;
  margin: 0.6rem 0 0;
}

/* In a low window the examples go. */
@container page (max-height: 38rem) {
  .push { min-height: 3.75rem }
  .push small { display: none }
}

@media (max-height: calc(38 * 16px)) {
  h2 { font-size: 1rem }
}

/* In a lower one, each icon goes beside its word, and the sheet may take the whole height. */
@container page (max-height: 22rem) {
  .picker { max-height: 100dvh; padding-block: 0.4rem 0 }
  .push { flex-direction: row; gap: 0.4rem; min-height: 3.25rem }
  .push b { font-size: max(1rem, 1.15 * 16px) }
}

@media (max-height: calc(22 * 16px)) {
  .push b { font-size: 1rem }
}

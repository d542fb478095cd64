.briefing {
  margin: 0;
  padding: 0.5rem 0.75rem;
  border-bottom: 1px solid var(--rule);
  font-size: 0.8rem;
  line-height: 1.3;
}

.briefing p { margin: 0 0 0.2rem }

.system {
  display: flex;
  align-items: center;
  gap: 0.5rem;
  margin: 0;
  padding: 0.45rem 0.75rem 0.55rem;
  border-bottom: 1px solid var(--rule);
}

.callout {
  background: var(--wash);
  color: var(--tone);
}

.about {
  flex: 1;
  min-width: 0;
  overflow-wrap: anywhere;
}

h2 {
  margin: 0;
  font-size: 1.15rem;
  line-height: 1.2;
}

.is-borrowed h2, .is-struck h2 {
  text-decoration: line-through;
  text-decoration-color: var(--bad);
  text-decoration-thickness: 2px;
}

/* It always takes two lines. If its height changed, the rows would shift under her thumb. */
.verdict {
  display: -webkit-box;
  height: 2.4em;
  margin: 0;
  overflow: hidden;
  color: var(--tone);
  font-size: 0.78rem;
  line-height: 1.2;
  -webkit-box-orient: vertical;
  -webkit-line-clamp: 2;
}

.push {
  flex: none;
  flex-direction: column;
  gap: 0.15rem;
  width: clamp(4.6rem, 22cqw, 6.5rem);
  padding: 0;
  font-size: clamp(0.72rem, 3.3cqw, 0.85rem);
}

.push :global(svg) { width: 1.25rem; height: 1.25rem }

.restored.latched {
  border-color: var(--good);
  background: var(--good);
  color: var(--plate);
}

.borrowed { color: var(--bad) }
.is-borrowed .borrowed { background: var(--bad-wash) }

.hand { align-items: center; min-height: 3.5rem; margin: 0; padding-inline: 0.75rem }
.mirrored .restored { order: -2 }
.mirrored .borrowed { order: -1 }

@container (max-width: 22rem) {
  .callout { display: none }
}

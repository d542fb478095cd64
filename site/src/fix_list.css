.fix {
  display: grid;
  gap: 0.3rem;
  margin: 0 0 0.6rem;
  padding: 0.55rem 0.65rem;
  border: 1.5px solid var(--ink);
  border-radius: var(--radius);
  background: var(--plate);
}

.fix header { display: flex; align-items: center; gap: 0.5rem }
.fix p { margin: 0 }
.callout { border: 0; background: var(--ink); color: var(--plate) }
h3 { flex: 1; margin: 0; font-size: 0.95rem; letter-spacing: 0; line-height: 1.15 }

.damage {
  padding: 0 0.35rem;
  border: 2px solid currentColor;
  border-radius: 3px;
  color: var(--bad);
  white-space: nowrap;
  rotate: -4deg;
}

.remedy { display: flex; gap: 0.5rem }
.remedy :global(svg) { flex: none; width: 1.6rem; height: 1.25rem }
.fix .loss, .fix .outlook { padding-inline-start: 2.1rem; font-size: 0.78rem }
.loss { color: var(--bad) }
.outlook { color: var(--good) }

.unrestored {
  padding: 0.5rem 0.65rem;
  border: 1.5px dashed var(--idle);
  border-radius: var(--radius);
  background: var(--idle-wash);
}

textarea { min-height: 0; max-height: min(45dvh, 100dvh - 13rem) }
.done { width: 100% }

/* Done stays clear of the dock, where a second tap would land on Undo. */
@container page (max-height: 34rem) {
  .by-hand { margin-block: 0.5rem auto; padding: 0.75rem }
}

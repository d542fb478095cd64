footer {
  display: flex;
  gap: calc(0.5 * var(--snug-rem));
  padding: 0.4rem calc(0.75 * var(--snug-rem)) 0.6rem;
  border-top: 2px solid var(--ink);
  background: var(--cover);
}

footer :global([role="tablist"]) {
  display: flex;
  flex: 0 0 max(56%, 10 * var(--snug-rem));
  gap: 0;
  margin: 0;
  overflow: hidden;
  border: 2px solid var(--ink);
  border-radius: var(--radius);
  box-shadow: none;
}

footer :global([role="tab"]) {
  position: relative;
  flex: 1 1 auto;
  justify-content: center;
  min-width: calc(2.75 * var(--snug-rem));
  height: auto;
  margin: 0;
  padding: 0;
  border: 0;
  border-radius: 0;
  box-shadow: none;
  color: var(--ink);
  font-size: calc(0.85 * var(--snug-rem));
  outline-offset: -5px;
}

footer :global([role="tab"] + [role="tab"]) { border-inline-start: 1px solid var(--ink) }

footer :global([aria-selected="true"]) {
  background: var(--ink);
  color: var(--plate);
  outline-color: var(--plate);
}

.fix-count {
  position: absolute;
  inset: 2px 2px auto auto;
  min-width: 1rem;
  border-radius: 0.5rem;
  background: #b8261b;
  color: white;
  font: 700 0.7rem/1rem var(--font-heading);
  text-align: center;
}

.undo {
  flex: 1;
  justify-content: start;
  gap: 0.45rem;
  min-width: 0;
  min-height: 3.25rem;
  padding: 0 0.5rem;
  line-height: 1.05;
  text-align: start;
  white-space: normal;
}

.undo small {
  display: block;
  color: var(--faded);
  font-size: calc(0.72 * var(--snug-rem));
  line-height: inherit;
  overflow-wrap: anywhere;
}

.mirrored { flex-direction: row-reverse }

@container (max-width: 23rem) {
  .undo { padding-inline: 0.35rem }
  .undo :global(svg) { display: none }
}

@container (max-width: 310px) {
  footer { gap: 4px; padding-inline: 4px }
}

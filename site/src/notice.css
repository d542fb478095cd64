.notice {
  position: absolute;
  inset: auto 0 0;
  max-width: none;
  margin: 0;
  padding: 0 0.25rem;
  background: var(--ink);
  color: var(--plate);
  font: 700 0.9rem/1.25rem var(--font-heading);
  overflow-wrap: anywhere;
  text-align: center;
}

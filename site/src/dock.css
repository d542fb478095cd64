footer {
  display: flex;
  gap: 0.5rem;
  padding: 0.4rem 0.75rem 0.6rem;
  border-top: 2px solid var(--ink);
  background: var(--cover);
}

.undo {
  flex: 1;
  justify-content: start;
  gap: 0.45rem;
  min-width: 0;
  min-height: 3.25rem;
  padding: 0 0.5rem;
  line-height: 1.05;
  text-align: start;
  white-space: normal;
}

.undo small {
  display: block;
  color: var(--faded);
  font-size: 0.72rem;
  line-height: inherit;
}

/* What's read stays at the top, and what's tapped is below it, in reach of a thumb. */
main {
  display: grid;
  grid-template: auto minmax(14rem, 1fr) / minmax(0, 1fr);
  height: 100dvh;

  /* A query of this counts in the page's own rem, where @media would count in the browser's font. */
  container: page / size;
}

.readout, .controls, .section {
  display: flex;
  flex-direction: column;
  min-height: 0;
}

.readout { position: relative }
.controls { container-type: inline-size }

.section {
  flex: 1;
  gap: 0;
  margin: 0;
  padding: 0;
}

@media (min-width: 520px) and (orientation: landscape) {
  main { grid-template: minmax(0, 1fr) / minmax(0, 1fr) var(--controls-width) }
  .controls { border-inline-start: 2px solid var(--ink) }

  .mirrored { grid-template-columns: var(--controls-width) minmax(0, 1fr) }
  .mirrored .controls { order: -1; border-inline-start: 0; border-inline-end: 2px solid var(--ink) }
}

.readout, .controls, .section {
  display: flex;
  flex-direction: column;
  min-height: 0;
}

.readout { position: relative }
.controls { container-type: inline-size }

.section {
  flex: 1;
  gap: 0;
  margin: 0;
  padding: 0;
}

@container sideways (width > 0) {
  .controls { border-inline-start: 2px solid var(--ink) }
  .mirrored .controls { order: -1; border-inline-start: 0; border-inline-end: 2px solid var(--ink) }
}

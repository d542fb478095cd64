/* Its height is fixed, so that a refusal moves no button. It ends above Edit systems and the dock,
   so that neither half of a double tap lands on another button. */
.editor {
  display: flex;
  flex-direction: column;
  gap: 0.5rem;
  width: min(100% - 1rem, 32rem);
  max-width: none;
  height: min(100dvh - 12rem, 29rem);
  max-height: none;
  margin-block: 0.5rem auto;
  padding: 0.75rem;
}

.editor > * { margin: 0 }
label { display: block; font-size: 0.8rem; font-weight: 400; line-height: 1.3 }

.text-box {
  --code-min-height: calc(100cqh - 2px);
  --code-max-height: calc(100cqh - 2px);
  flex: 1;
  container-type: size;
}

/* A phone zooms in on a field whose letters are any smaller, and this one's lines are always 20px
   apart. */
.text-box :global(*) { font-size: min(1rem, 18px) }

.unsaved { color: var(--idle); font-size: 0.85rem; font-weight: 600; line-height: 1.3 }

.refusal {
  flex: none;
  max-height: 3.9em;
  overflow-y: auto;
  color: var(--bad);
  font-size: 0.85rem;
  font-weight: 600;
  line-height: 1.3;
  overflow-wrap: anywhere;
}

.answers { display: flex; flex-wrap: wrap; gap: 0.5rem }
.answers > button { flex: 1; min-height: 2.9rem }
.answers > .sample { flex-basis: 100%; text-decoration: underline }
.mirrored { flex-direction: row-reverse }
.save { border-color: var(--ink); background: var(--ink); color: var(--plate); box-shadow: none }

/* On a sideways phone the buttons go along the top, which also keeps them above the keyboard. */
@container page (max-height: 32rem) {
  .editor { width: calc(100% - 1rem); height: calc(100dvh - 1rem) }
  .answers { order: -2 }
  .unsaved, .refusal { order: -1 }
  .answers > .sample { flex-basis: auto }
}

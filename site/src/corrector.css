.corrector {
  display: grid;
  grid-template-rows: auto minmax(0, 1fr) auto;
  gap: 0;
  padding: 0.6rem 0.75rem 0.3rem;
  border-top: 4px solid var(--ink);
}

header { margin: 0 0 0.4rem; overflow-wrap: anywhere }
p { margin: 0; font-size: 0.9rem; font-weight: 600; line-height: 1.2 }
h2 { margin: 0; font-size: 1.1rem; letter-spacing: 0 }

.choices {
  display: grid;
  grid-auto-rows: max-content;
  grid-template-columns: repeat(2, minmax(0, 1fr));
  gap: 0.5rem;
  margin: 0 -4px;
  padding: 4px;
  overflow-y: auto;
  overscroll-behavior: contain;
}

.push {
  flex-direction: column;
  gap: 0;
  min-height: 2.75rem;
  padding: 0.15rem 0.3rem;
  font-size: 0.9rem;
  line-height: 1.15;
  overflow-wrap: anywhere;
  white-space: normal;
}

.push small { color: inherit; font-size: 0.72rem; font-weight: 400; line-height: inherit }
.push:disabled { border-style: dashed; color: var(--faded); opacity: 1 }
.latched { border-color: var(--ink); background: var(--ink); color: var(--plate) }
.cancel { width: 100%; min-height: 3rem; margin: 0.2rem 0 0 }

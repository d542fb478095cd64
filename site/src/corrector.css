/* It stops below the scores and above the dock, so that however late a second tap comes, it can't
   land on Undo or leave the Log. */
.corrector {
  display: grid;
  grid-template-rows: auto minmax(0, 1fr) auto;
  gap: 0;
  max-height: min(100dvh - 12rem, 28rem);
  padding: 0.6rem 0.75rem 0.3rem;
  border-block: 4px solid var(--ink);
  border-radius: var(--radius);

  /* Stet's sheet sets its margins in a style attribute, which only !important overrides. */
  margin-bottom: 5.5rem !important;
}

header { display: block; margin: 0 0 0.3rem; overflow-wrap: anywhere }
p { margin: 0; font-size: 0.9rem; font-weight: 600; line-height: 1.2 }
h2 { margin: 0; font-size: 1.1rem; letter-spacing: 0 }

/* Its foot has a shadow while there's more below, as the diagram's edges do. */
.choices {
  display: grid;
  grid-auto-rows: max-content;
  grid-template-columns: repeat(2, minmax(0, 1fr));
  gap: 0.5rem;
  margin: 0 -4px;
  padding: 4px;
  overflow-y: auto;
  overscroll-behavior: contain;
  background:
    linear-gradient(to top, var(--plate) 60%, transparent) bottom / 100% 20px no-repeat local,
    linear-gradient(to top, var(--faded), transparent) bottom / 100% 12px no-repeat;
}

.push {
  flex-direction: column;
  gap: 0;
  min-height: 2.75rem;
  padding: 0.15rem 0.3rem;
  font-size: 0.9rem;
  line-height: 1.15;
  overflow-wrap: anywhere;
  white-space: normal;
}

.push small { color: inherit; font-size: 0.72rem; font-weight: 400; line-height: inherit }
.push:disabled { border-style: dashed; color: var(--faded); opacity: 1 }
.latched { border-color: var(--ink); background: var(--ink); color: var(--plate) }
.cancel { width: 100%; min-height: 3rem; margin: 0.2rem 0 0 }

/* On a sideways phone the scores are beside it, and Cancel goes up to leave room for the systems. */
@container sideways (max-height: 32rem) {
  .corrector {
    grid-template: auto minmax(0, 1fr) / minmax(0, 1fr) auto;
    max-height: calc(100dvh - 5.5rem);
    padding-block: 0.3rem 0;
  }

  .choices { grid-column: 1 / 3 }
  .cancel { grid-area: 1 / 2; margin: 0 }
  .corrector:global(.mirrored) { grid-template-columns: auto minmax(0, 1fr) }
  .corrector:global(.mirrored) .cancel { grid-column: 1 }
}

@media (max-height: calc(32 * 16px)) {
  @container sideways (width > 0) {
    h2 { font-size: 0.95rem }
  }
}

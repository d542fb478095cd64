/* The scores stay easy to read behind the sheet. */
.thumb-sheet::backdrop {
  background: linear-gradient(transparent 30%, rgb(0 0 0 / 55%) 65%);
  backdrop-filter: none;
}

.closing, .closing::backdrop {
  opacity: 0;
  transition: opacity 250ms ease-in;
}

@container sideways (width > 0) {
  /* Stet's sheet makes itself as wide as the window, where it would hide the scores. It does that
     in a style attribute, which only !important overrides. */
  .thumb-sheet { width: var(--controls-width) !important; margin-inline: auto 0 !important }
  .thumb-sheet.mirrored { margin-inline: 0 auto !important }
  .thumb-sheet::backdrop { background: rgb(0 0 0 / 15%) }
}

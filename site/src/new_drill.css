/* Stet's dialog draws all of these elements, so each selector is global. */

/* The question is centered on the Log, where New drill has the right half. Clear it all keeps to the
   left half, so the two can't meet, whatever the window or the font does to their heights. */
:global(.confirm-buttons) { display: grid; grid-template-columns: repeat(2, minmax(0, 1fr)) }
:global(.confirm-buttons > :last-child) { order: -1 }

:global(.confirm-buttons > button) {
  height: auto;
  min-height: 3rem;
  padding-inline: 0.25rem;
  white-space: normal;
}

/* It's in reach of the thumb, and above the Log's buttons even when a warning has lifted those. */
:global(dialog.confirm) { margin-block: auto 12rem }

/* In a low window, that leaves only the top for its answers. */
@container page (max-height: 28rem) {
  :global(dialog.confirm) {
    display: flex;
    flex-direction: column;
    margin-block: 0.5rem auto;
    padding: 0.75rem;
  }

  :global(dialog.confirm > .confirm-buttons) { order: -1; margin-block: 0 0.5rem }
}

@container sideways (width > 0) {
  :global(dialog.confirm) {
    width: calc(var(--controls-width) - 1rem);
    max-width: none;
    margin-inline: auto 0.5rem;
  }

  :global(.mirrored dialog.confirm) { margin-inline: 0.5rem auto }
}

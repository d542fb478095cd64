/* The sample office just fills this. Any other is drawn to the same scale, and scrolls if it must. */
.board {
  width: 100%;
  min-height: 0;
  max-height: 25dvh;
  aspect-ratio: var(--board-width) / var(--board-height);
  container-type: size;
}

.pane { display: flex; height: calc(100cqh - var(--room-for-words)) }

/* An edge has a shadow while there's more beyond it. At the end, a cover scrolls over the shadow. */
.scrolls {
  --shade: color-mix(in srgb, var(--ink) 35%, transparent);
  overflow: auto;
  overscroll-behavior: contain;
  scrollbar-width: thin;
  background:
    linear-gradient(to right, var(--plate) 60%, transparent) left / 20px 100% no-repeat local,
    linear-gradient(to left, var(--plate) 60%, transparent) right / 20px 100% no-repeat local,
    linear-gradient(to top, var(--plate) 60%, transparent) bottom / 100% 20px no-repeat local,
    linear-gradient(to right, var(--shade), transparent) left / 12px 100% no-repeat,
    linear-gradient(to left, var(--shade), transparent) right / 12px 100% no-repeat,
    linear-gradient(to top, var(--shade), transparent) bottom / 100% 12px no-repeat;
}

@container sideways (width > 0) {
  .board { max-height: none }
}

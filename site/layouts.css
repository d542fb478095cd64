/* The page's layouts. The window alone chooses among these, here and in px, and the page's container
   then bears their names. So a view styles itself for one by `@container sideways (width > 0)`.

     upright or sideways   whether the buttons are below the scores or beside them
     phone or desktop      whether the scores and the diagram's legend are small or large

   Each dialog also gives up some room in a low window, at the height where it would stop fitting.
   Those heights are in the page's rem, so they follow the font too. They don't depend on each other.

     picker.css          38rem, and more at 22rem
     fix_list.css        34rem
     office_editor.css   32rem
     corrector.css       32rem, and only sideways
     new_drill.css       28rem

   Lettering that shrinks at such a height goes by the window alone, so that a larger font never
   makes it smaller. Its query follows the one in rem, as in `@media (max-height: calc(38 * 16px))`,
   and the two change together.

   checklist.css and dock.css drop some trim in a narrow column, by the width of `.controls`. */

/* The diagram's size is in px, but all else is in rem, and follows the browser's font for as long as
   the layout has room for it. The buttons need a column that's 17.5rem wide, and an upright page has
   to be 31rem high. */
:root {
  --posture: upright;
  --device: phone;
  --largest-font: min(100vw / 17.5, 100svh / 31);
  font-size: min(1rem, max(16px, var(--largest-font)));

  /* The most crowded rows count in this, which stops growing sooner. */
  --snug-rem: min(1rem, max(16px, 100cqw / 20));
}

/* What's read stays at the top, and what's tapped is below it, in reach of a thumb. */
main {
  display: grid;
  grid-template: auto minmax(14rem, 1fr) / minmax(0, 1fr);
  height: 100dvh;

  /* A query of this counts in the page's own rem, where @media would count in the browser's font. */
  container: page var(--posture) var(--device) / size;
}

/* On a sideways phone, the buttons and whatever they open have a column beside the scores. */
@media (min-width: 520px) and (orientation: landscape) {
  :root {
    --posture: sideways;
    --controls-width: clamp(min(320px, 100vw - 240px), 42vw, 512px);
    --readout-width: calc(100vw - var(--controls-width));
    --rems-across-readout: 15;

    /* The diagram is 0.4 times as high as it's wide, and the scores and its legend need the rest. */
    --rems-round-diagram: 9;
    --largest-font: min(
      var(--controls-width) / 17.5,
      var(--readout-width) / var(--rems-across-readout),
      100svh / 16.5,
      (100svh - 0.4 * var(--readout-width)) / var(--rems-round-diagram)
    );
  }

  main { grid-template: minmax(0, 1fr) / minmax(0, 1fr) var(--controls-width) }
  main.mirrored { grid-template-columns: var(--controls-width) minmax(0, 1fr) }
}

/* A desktop has larger scores, and a larger legend. It may be upright or sideways. */
@media (min-width: 960px) and (min-height: 576px) {
  :root { --device: desktop; --rems-across-readout: 29; --rems-round-diagram: 17 }
}

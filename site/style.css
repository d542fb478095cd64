@import "stet/look";
@import "./layouts.css";

@palette { color: #b8261b; gray: warm; buttons: ink }

/* By day the page is a workshop manual, and in the dark it's a blueprint. */
:root {
  --paper: light-dark(#f4eedd, #0f2238);
  --plate: light-dark(#fdfaf0, #162f4c);
  --ink: light-dark(#1e1b16, #e9f1fa);
  --faded: light-dark(#655e50, #a3b8cf);
  --rule: light-dark(#d5ccb4, #2c4868);
  --good: light-dark(#176b3c, #63dc9a);
  --good-wash: light-dark(#dcefd6, #144739);
  --bad: light-dark(#b8261b, #ff9083);
  --bad-wash: light-dark(#fae1d8, #47283a);
  --idle: light-dark(#805600, #ffd166);
  --idle-wash: light-dark(#fcedb8, #433f2c);
  --cover: light-dark(#f6c51b, #081524);

  --radius: 5px;
  --font-heading: "Avenir Next Condensed", "Roboto Condensed", sans-serif-condensed, "Arial Narrow",
    "Liberation Sans Narrow", sans-serif;
}

body {
  background: var(--paper);
  color: var(--ink);
}

dialog {
  background: var(--plate);
  color: var(--ink);
}

button {
  /* A quick second tap mustn't zoom the page or select the label. */
  touch-action: manipulation;
  user-select: none;
}

/* The manual's lettering. */
.caps {
  font-family: var(--font-heading);
  font-weight: 700;
  letter-spacing: 0.04em;
  text-transform: uppercase;
}

/* A chunky push button. */
.push {
  display: flex;
  align-items: center;
  justify-content: center;
  height: auto;
  min-height: 3.5rem;
  border: 2px solid currentColor;
  border-radius: var(--radius);
  background: var(--plate);
  color: var(--ink);
  box-shadow: 0 3px 0 currentColor;
  transition: translate 60ms, box-shadow 60ms;

  &:active, &:disabled, &.latched {
    translate: 0 2px;
    box-shadow: none;
  }
}

/* A ringed number, like the callouts on an exploded drawing. */
.callout {
  display: grid;
  flex: none;
  place-items: center;
  width: 1.6rem;
  height: 1.6rem;
  border: 1.5px solid currentColor;
  border-radius: 50%;
  font: 700 0.85rem/1 var(--font-heading);
}

/* Each standing has the same colors wherever it's shown. */
.is-down { --tone: var(--faded); --wash: var(--plate) }
.is-waiting { --tone: var(--idle); --wash: var(--idle-wash) }
.is-real { --tone: var(--good); --wash: var(--good-wash) }
.is-borrowed, .is-struck { --tone: var(--bad); --wash: var(--bad-wash) }

/* A section of the manual scrolls by itself, above any buttons that it has. */
.leaf {
  position: relative;
  flex: 1;
  overflow-y: auto;
  overscroll-behavior: contain;

  & ol { margin: 0; padding: 0; list-style: none }
}

.prose {
  padding: 0.65rem 0.75rem 0;
  overflow-wrap: anywhere;

  & > h2 { margin: 0 0 0.15rem; font-size: 1.15rem }
  & p { margin: 0 0 0.65rem; font-size: 0.88rem; line-height: 1.3 }
}

.leaf-buttons {
  display: flex;
  gap: 0.5rem;
  padding: 0.4rem 0.75rem 0.6rem;
  border-top: 1px solid var(--rule);

  & > .push { flex: 1; min-height: 2.9rem; padding-inline: 0.25rem; font-size: var(--snug-rem) }
  & > .solid { background: var(--ink); color: var(--plate); border-color: var(--ink); box-shadow: none }
}

.toasts { --toasts-inset: auto 0.75rem 9rem auto }

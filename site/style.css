@import "stet/look";

@palette { color: #b8452f; gray: warm }

:root {
  --font-heading: "Iowan Old Style", "Palatino Linotype", Palatino, Georgia, "Liberation Serif", serif;
  --radius: 10px;

  --paper: #fdf6e7;
  --edge: #e6d7b8;
  --roof: #d45f43;
  --bear: #bd8250;
  --person: #f3cd84;
  --cat: #6dbcb2;
  --beetle: #9bcb5c;
  --crossing: #2f5fb3;
  --hammock: #e2643f;
  --lit-glass: #fff5d6;
  --dark-glass: #b4c3c9;

  --night: #1c1b45;
}

/* The picture's colors are mixed with this much of the night's. */
@property --darkness { syntax: "<percentage>"; inherits: true; initial-value: 0%; }

.night { --darkness: 36%; --lit-glass: #ffdd7a; --dark-glass: #3b3f66; }

/* There are three kinds of screen, and each sheet asks for the last two in these same words.

   A window   is any other. The tray is under the picture, and the register is on the right.
   Upright    (max-width: 900px) and (orientation: portrait)
              The picture, the hand, the advice and the register stand one below another.
   Low        (max-height: 520px)
              It's arranged as a window is, with everything smaller.

   A tiny screen that's both upright and low is arranged as an upright one. */
.game {
  display: grid;
  grid-template: minmax(0, 1fr) auto / minmax(0, 1fr) auto;
  grid-template-areas: "stage side" var(--tray-row, "tray side");
  height: 100dvh;
  background: var(--paper);
  transition: --darkness 1.5s;
}

.stage {
  grid-area: stage;
  position: relative;
  container-type: size;
  background: linear-gradient(#8ec8e6, #c9e6ea 55%, #fbefd2);
}

.stage::before {
  content: "";
  position: absolute;
  inset: 0;
  background: linear-gradient(#171a45, #41397a 50%, #a8618a 82%, #f0a070);
  opacity: 0;
  transition: opacity 1.5s;
}

.night .stage::before { opacity: 1; }

/* A house that a key has slid under a resting mouse would take the tooltip from the focused one. */
.stage.panned .house { pointer-events: none; }

/* The advice and the ending are sized by --tray-height, and the advice by the padding too. */
.tray {
  --tray-height: 7.5rem;
  --tray-padding-bottom: 0.7rem;

  grid-area: tray;
  display: flex;
  gap: 0.25rem 1.5rem;
  align-items: center;
  padding: 0.85rem 1.25rem var(--tray-padding-bottom);
  border-top: 4px solid color-mix(in srgb, #5d8f49, var(--night) calc(var(--darkness) * 2));
}

h2 { font-family: var(--font-heading); }

/* The tray takes the whole width once the hand would crowd out the words beside it. */
@media (max-width: 1300px) {
  .game:has(.hand.free) { --tray-row: "tray tray"; }
}

@media (max-width: 1080px) {
  .game { --tray-row: "tray tray"; }
}

/* Upright. */
@media (max-width: 900px) and (orientation: portrait) {
  /* On a short screen the picture gives way, so that the forecast stays in sight below it. */
  .game {
    grid-template: "stage" minmax(min(19rem, 100dvh - 16rem), 1fr) "tray" auto "side" auto / minmax(0, 1fr);
    height: auto;
    min-height: 100dvh;
  }

  .tray { flex-direction: column; align-items: stretch; padding: 0.7rem 0.6rem 0; }
}

/* Low. */
@media (max-height: 520px) {
  .tray { gap: 0.75rem; padding: 0.4rem 0.6rem 0.2rem; }
}

/* In forced colors, the browser leaves an <svg> its own colors, and the look does the same for a
   button that's on. What's drawn on them has the theme's color, so they have to follow it too. */
@media (forced-colors: active) {
  button svg { background: none !important; box-shadow: none !important; color: inherit !important; }
  button[aria-pressed="true"] { background: Highlight !important; }
}

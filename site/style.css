@import "stet/look";

@palette { color: #b8452f; gray: warm }

:root {
  --font-heading: "Iowan Old Style", "Palatino Linotype", Palatino, Georgia, "Liberation Serif", serif;
  --radius: 10px;

  --paper: #fdf6e7;
  --edge: #e6d7b8;
  --roof: #d45f43;
  --bear: #bd8250;
  --person: #f3cd84;
  --cat: #6dbcb2;
  --beetle: #9bcb5c;
  --lit-glass: #fff5d6;
  --dark-glass: #b4c3c9;

  /* The picture's colors are mixed with this much of the night's. */
  --night: #1c1b45;
  --darkness: 0%;
}

.game {
  display: grid;
  grid-template: "stage side" minmax(0, 1fr) "tray side" auto / minmax(0, 1fr) auto;
  height: 100dvh;
  background: var(--paper);
}

.stage {
  grid-area: stage;
  position: relative;
  container-type: size;
  background: linear-gradient(#8ec8e6, #c9e6ea 55%, #fbefd2);
}

.tray {
  grid-area: tray;
  display: flex;
  gap: 0.25rem 1.5rem;
  align-items: center;
  padding: 0.85rem 1.25rem 0.7rem;
  border-top: 4px solid #5d8f49;
}

h2 { font-family: var(--font-heading); }

/* The tools are Undo and the buttons beside it. scene.css keeps open houses below --tools-bottom. */
:root {
  --masthead-padding: 0.9rem;
  --tool-size: 2.75rem; /* Stet's look makes a button this tall for a finger, and less for a mouse. */
  --tools-bottom: calc(var(--masthead-padding) + var(--tool-size));
}

.masthead {
  grid-area: stage;
  align-self: start;
  z-index: 1;
  display: flex;
  gap: 0.5rem;
  align-items: start;
  justify-content: space-between;
  padding: var(--masthead-padding) 1.25rem;
  color: color-mix(in srgb, #17344a, #fff5d6 min(var(--darkness) * 3, 100%));
  pointer-events: none;
}

h1 { margin: 0; font-size: 1.6rem; color: inherit; }
.tools { display: flex; gap: 0.35rem; pointer-events: auto; }
button { background: #fffdf7e0; }
button:hover { background: #fff; }
button[aria-pressed="false"] { background: #fffdf770; color: #17344a99; }
hgroup p { margin: 0; color: inherit; font: italic 1rem var(--font-heading); }

@media (max-width: 1050px) {
  :root { --masthead-padding: 0.6rem; --tool-size: 2.4rem; }
  .masthead { padding: var(--masthead-padding); }
  h1 { font-size: 1.15rem; line-height: 1.05; }
  hgroup p { font-size: 0.85rem; }
  .tools { gap: 0.25rem; }
  button { width: var(--tool-size); min-width: 0; height: var(--tool-size); min-height: 0; padding: 0; }
  button span { position: absolute; width: 1px; overflow: hidden; opacity: 0; }
}

.masthead {
  grid-area: stage;
  align-self: start;
  z-index: 1;
  display: flex;
  gap: 0.5rem;
  align-items: start;
  justify-content: space-between;
  padding: 0.9rem 1.25rem;
  color: color-mix(in srgb, #17344a, #fff5d6 min(var(--darkness) * 3, 100%));
  pointer-events: none;
}

h1 { margin: 0; font-size: 1.6rem; color: inherit; }
.tools { display: flex; gap: 0.35rem; pointer-events: auto; }
button { background: #fffdf7e0; }
button:hover { background: #fff; }
button[aria-pressed="false"] { background: #fffdf770; color: #17344a99; }
hgroup p { margin: 0; color: inherit; font: italic 1rem var(--font-heading); }

@media (max-width: 1050px) {
  .masthead { padding: 0.6rem; }
  h1 { font-size: 1.15rem; line-height: 1.05; }
  hgroup p { font-size: 0.85rem; }
  .tools { gap: 0.25rem; }
  button { width: 2.4rem; min-width: 0; height: 2.4rem; min-height: 0; padding: 0; }
  button span { position: absolute; width: 1px; overflow: hidden; opacity: 0; }
}

.masthead {
  grid-area: stage;
  align-self: start;
  z-index: 1;
  display: flex;
  flex-wrap: wrap;
  gap: 0.4rem 1rem;
  align-items: start;
  justify-content: space-between;
  padding: 0.9rem 1.25rem;
  color: color-mix(in srgb, #17344a, #fff5d6 min(var(--darkness) * 3, 100%));
  pointer-events: none;
}

h1 { margin: 0; font-size: 1.6rem; color: inherit; }
.tools { display: flex; gap: 0.35rem; pointer-events: auto; }
button { background: #fffdf7e0; }
button:hover { background: #fff; }
button[aria-pressed="false"] { background: #fffdf770; color: #17344a99; }
hgroup p { margin: 0; color: inherit; font: italic 1rem var(--font-heading); }

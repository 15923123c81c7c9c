.register {
  grid-area: side;
  display: flex;
  flex-direction: column;
  gap: 0.9rem;
  width: 18.5rem;
  padding: 1rem 1.1rem;
  border-left: 1px solid var(--edge);
  overflow: hidden auto;
}

dl, dd, h2, p, ol { margin: 0; padding: 0; }

.totals { display: flex; }
.totals div { flex: 1; display: flex; flex-direction: column-reverse; align-items: center; gap: 0; }
.totals div + div { border-left: 1px solid var(--edge); }
.totals dd { font: 700 2.6rem/1.05 var(--font-heading); }
.totals dt { font-size: 0.72rem; letter-spacing: 0.08em; text-transform: uppercase; }
#score { color: var(--primary-text); }

.bear { --color: var(--bear); }
.person { --color: var(--person); }
.cat { --color: var(--cat); }
.beetle { --color: var(--beetle); }
.sun { --color: #ffd23e; }
.bridges { --color: #6e4327; }
.crossings { --color: var(--crossing); }

h2 { font-size: 1.2rem; }
.line p { margin: 0.1rem 0 0.6rem; font-size: 0.82rem; color: var(--muted-foreground); }
ol { display: grid; gap: 0.35rem; list-style: none; }

li {
  display: grid;
  grid-template: "face name gift worth" "face needs gift worth" / auto 1fr auto auto;
  gap: 0 0.35rem;
  align-items: center;
  margin: 0;
  padding: 0.25rem 0.6rem 0.25rem 0.35rem;
  border: 2px solid transparent;
  border-radius: 10px;
  background: color-mix(in srgb, var(--color) 24%, #fffdf7);
  line-height: 1.2;
  transition: border-color 0.15s, opacity 0.15s, background 0.15s;
  animation: arrive 0.5s ease-out;
}
li > :global(svg) { grid-area: face; }
li.moving { border-color: #3f7d34; background: #fff; }
li.leaving { border: 2px dashed #8a7b68; opacity: 0.55; }
.needs { grid-area: needs; display: grid; grid-template-columns: 4.3rem auto; font-size: 0.82rem; }
.worth { grid-area: worth; font: 700 1.1rem var(--font-heading); }
.moving .worth { color: #2f6a26; }

.gift { grid-area: gift; display: grid; width: 2.1rem; min-height: 0; padding: 0; color: #6e4327; }
.gift > :global(svg) { width: 100%; height: 2.1rem; padding: 0 4px; border-radius: 6px; }
button.gift > :global(svg) { background: #fffdf7; box-shadow: inset 0 0 0 1px #a8926c; }
.given, button.gift:hover { --sling: var(--hammock); }

.census {
  display: grid;
  grid-template-columns: 1fr;
  gap: 0.2rem;
  margin-top: auto;
  padding-top: 0.8rem;
  border-top: 1px solid var(--edge);
  font-size: 0.88rem;
}
.census div { display: flex; gap: 0.5rem; align-items: center; }
.census div::before { content: ""; width: 0.7rem; height: 0.7rem; background: var(--color); }
.census .sun::before { border-radius: 50%; }
.census .bridges::before, .census .crossings::before { height: 0.2rem; }
.census dt { flex: 1; color: inherit; font: inherit; }
.census dd { font-weight: 700; }

@keyframes arrive { from { opacity: 0; scale: 0.85; } }

/* On a phone, the creatures in the line stand two or three abreast. */
@media (max-width: 900px) and (orientation: portrait), (max-height: 520px) {
  .register { gap: 0.4rem; width: 17rem; padding: 0.4rem 0.6rem 0.6rem; }
  .totals div { flex-direction: row; gap: 0.5rem; align-items: baseline; justify-content: center; }
  .totals dd { font-size: 1.6rem; }
  h2 { font-size: 1rem; }
  .line p { margin: 0 0 0.3rem; font-size: 0.75rem; }
  ol { grid-template-columns: repeat(2, minmax(0, 1fr)); gap: 0.25rem; }
  li {
    grid-template: "face name worth" "face needs needs" / auto 1fr auto;
    gap: 0 0.2rem;
    padding: 0.1rem 0.2rem;
    font-size: 0.75rem;
  }
  li > :global(svg) { width: 2rem; }

  /* There's no room beside the words, so the hammock hangs under the face, and both take a tap. */
  li:has(.gift) > :global(svg) { align-self: start; height: 1.75rem; }
  .gift { grid-area: face; align-self: stretch; align-items: end; width: 2rem; }
  .gift > :global(svg) { height: 1.1rem; }

  .needs { grid-template-columns: 1fr; font-size: 0.72rem; }
  .worth { font-size: 0.8rem; }
  .census { gap: 0 1.2rem; padding-top: 0.4rem; font-size: 0.78rem; }
}

@media (max-width: 900px) and (orientation: portrait) {
  .register { width: auto; border: 0; border-top: 1px solid var(--edge); }
  ol { grid-template-columns: repeat(3, minmax(0, 1fr)); }
  .census { grid-template: repeat(4, auto) / 1fr 2fr; grid-auto-flow: column; }
}

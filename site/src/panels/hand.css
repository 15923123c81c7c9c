/* How the hand is laid out depends on the town's mode and the screen. style.css says what a window,
   an upright screen and a low one are. hand.tests tries this table on both sides of each edge.

   Mode    Screen                                          Layout
   dealt   any                                             one row
   free    a window over 1020px wide                       one row
           a window up to 1020px wide                      two flat rows
           low, from 800px wide                            one row
           low, under 800px wide                           two flat rows
           upright, over 590px wide                        one row
           upright, up to 590px wide and over 660px high   two tall rows
           upright, up to 590px wide and up to 660px high  two flat rows

   Two things are the same in either mode. The cards are compact except in a window from 800px wide,
   and the seeds go under the cards on a screen up to 370px wide. */
.hand {
  flex-shrink: 100;
  display: grid;
  gap: 0.6rem;
  align-items: center;
  justify-content: center;
}

.roof-card, .seeds {
  display: grid;
  grid-template-columns: 1fr;
  justify-items: center;
  gap: 0;
  padding: 0.45rem 0.4rem 0.35rem;
  border: 2px solid var(--edge);
  border-radius: 12px;
  background: #fffdf7;
  transition: translate 0.15s, border-color 0.15s, box-shadow 0.15s;
  animation: deal 0.35s ease-out;
}
.roof-card:hover, .seeds:enabled:hover { border-color: #cdb283; }
.roof-card[aria-pressed="true"], .seeds:enabled[aria-pressed="true"] {
  border-color: var(--primary);
  translate: 0 -4px;
  box-shadow: 0 6px 14px #6e432733;
}

.roof-card svg { width: 100%; height: 3.6rem; }
rect, polygon { stroke: #8d5a34; stroke-linejoin: round; vector-effect: non-scaling-stroke; }
rect { fill: #f6e3bb; }
polygon { fill: var(--roof); }
@media (forced-colors: active) { rect, polygon { stroke: currentColor; } }
b { font-family: var(--font-heading); font-size: 1rem; white-space: nowrap; }

.slopes { display: flex; gap: 0.25rem; justify-content: space-around; width: 100%; font-size: 0.72rem; }
.slopes span { display: grid; line-height: 1.2; text-align: center; }
.tool { flex-direction: column; gap: 0.15rem; height: auto; padding: 0.6rem 0.75rem; }

/* With no seed in hand, this still has to say how the next is earned. */
.seeds { width: 5.6rem; padding-inline: 0.2rem; background: #eef6df; white-space: normal; }
.seeds:disabled { border-style: dashed; background: none; color: var(--muted-foreground); opacity: 1; }
.seeds > :global(svg) { width: 1.6rem; height: 1.6rem; }
.seeds:enabled > :global(svg) { color: #3f7d34; fill: var(--beetle); }
.seeds small { font-size: 0.72rem; line-height: 1.2; text-align: center; }

@keyframes deal { from { opacity: 0; translate: 0 1rem; } }

/* Compact cards. */
@media (width < 800px), (max-width: 900px) and (orientation: portrait), (max-height: 520px) {
  .hand { gap: 0.35rem; }
  .roof-card { padding: 0.2rem 0.1rem; }
  .roof-card svg { height: 2.3rem; }
  .tool { padding: 0.5rem; }
  .seeds { width: 4.6rem; padding: 0.2rem 0.1rem; }
  .seeds > :global(svg) { width: 1.2rem; height: 1.2rem; }
  b { font-size: 0.85rem; line-height: 1.2; }
}

/* Dealt, in one row: the cards, Flip and the seeds. In every layout the cards shrink to make room
   for the advice, but never until their words don't fit. On a low screen they start narrower. */
.dealt {
  grid-template-columns: repeat(3, minmax(min-content, 8.6rem)) auto auto;
  @media (max-height: 520px) {
    grid-template-columns: repeat(3, minmax(min-content, 5.4rem)) auto auto;
  }
}

/* Free, in one row. Flip stands over Grow, or the seeds would crowd out the advice. So the grid has
   two rows even here, and each card spans both. */
.free { grid-template: auto auto / repeat(6, minmax(min-content, 5.4rem)) auto auto; gap: 0.35rem; }
.free .roof-card { grid-row: span 2; }
.free .tool { grid-area: 1 / -3; align-self: stretch; padding-block: 0.1rem; }
.free .tool + .tool { grid-row: 2; }
.free .seeds { grid-area: 1 / -2 / 3; width: 4.4rem; }

/* Free, in two tall rows, which fill the screen's width. */
@media (width <= 590px) and (height > 660px) {
  .free { grid-template-columns: repeat(3, 1fr) auto auto; }
  .free .roof-card { grid-row: auto; }
}

/* Free, in two flat rows, where there's no width for one row and no height for two tall ones. Each
   card has its picture beside its name. The query has a line for each of the table's three. */
@media (width <= 1020px) and (height > 520px) and ((width > 900px) or (orientation: landscape)),
  (width < 800px) and (height <= 520px) and (orientation: landscape),
  (width <= 590px) and (height <= 660px) {
  .free {
    grid-template-columns: repeat(3, minmax(min-content, 5.4rem)) auto auto;
    gap: 0.3rem;
    @media (width <= 590px) { grid-template-columns: repeat(3, 1fr) auto auto; }
  }

  .free .roof-card {
    grid-row: auto;
    grid-template-columns: minmax(1.1rem, 1.6rem) auto;
    padding: 0.1rem 0.15rem;
  }

  .free .roof-card svg { height: 1.1rem; }
  .free .roof-card b { font-size: 0.85rem; line-height: 1.2; }
  .free .slopes { grid-column: span 2; }
  .free .tool { padding-inline: 0.2rem; font-size: 0.8rem; }
}

/* The seeds under the cards, since the narrowest phones have no room for them alongside. */
@media (width <= 370px) {
  .hand { grid-template-columns: repeat(3, 1fr) auto; }
  .hand .tool { grid-column: 4; }
  .hand .seeds { grid-area: auto / 1 / auto / -1; display: flex; gap: 0.4rem; width: auto; }
}
